// The service that holds the hikers' satellite messages. README.md describes its API.
import json { Json }
import web
import ./escalation { Message }
import ./replies

pub type MessageService { api: web.Client }

// `unusable` counts the messages that can't meet a checkpoint. The malformed ones are left out, but
// not the misdated ones, which can still undo a sign-off.
pub data Inbox { messages: List<Message> = [], unusable: Size = 0 }

// Each message is read by itself, so that a garbled one can't hide a check-in.
data Listing is Json { messages: List<json.RawJson> }

data Times is Json { written_at: Moment, received_at: Moment }

// A message counts whatever its text is. One that isn't a string is left empty. In one that is,
// invalid UTF-8 and half a surrogate pair become U+FFFD.
fn read_message(listed: Str) -> Message? {
  if json.try_decode<Message>(listed) is some(message) { return message }

  times = try json.try_decode<Times>(listed)
  Message { written_at: times.written_at, received_at: times.received_at }
}

pub fn MessageService.new(take api: web.Client) -> MessageService { MessageService { api } }

// Asks by when messages were written, so it doesn't matter in what order they reached the service.
pub fn MessageService.fetch(self, device: Str, written_after: Moment?) -> Inbox {
  path: Url = if written_after is some(time) {
    "/messages?device={device}&written_after={time}"
  } else {
    "/messages?device={device}"
  }

  listed = replies.get<Listing>(@api, path).messages
  messages = listed.filter_map(raw => read_message(raw.text()))
  usable = messages.count(message => message.counts_from() is not none)
  Inbox { unusable: listed.size - usable, messages }
}
