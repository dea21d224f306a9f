// Reads the services' JSON. They pass on text from devices and phones, which may be cut off inside
// a character or in another encoding. That mustn't spoil the rest of a reply, so it becomes U+FFFD.
import json { Json }
import web

pub fn parse<T: Json + Owned>(take response: web.Response) -> T {
  body = response.lossy_text().into_bytes()
  web.Response { ..response, body }.parse_json<T>()
}

pub fn get<T: Json + Owned>(api: web.Client, path: Url) -> T {
  call = web.Request {
    headers: [("accept", "application/json")],
    decompress: true,
    allow_close_delimited: true,  // An object that was cut short doesn't parse.
  }

  parse<T>(api.request(path, call))
}
