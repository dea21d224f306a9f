// A hiker's plan. It's checked as it's read, and never changes once it has been added.
import json { Json }
import unicode

// An id becomes part of a file's name and of a URL, so it's short and has just one spelling.
pub type TripId = Text
  where is_trip_id(it), "must be 1 to 100 lower-case letters, digits or hyphens"

type Filled = Text where not it.is_blank(), "can't be blank"
type Phrase = Filled where it.char_count() <= 100, "can't have over 100 characters"
type Checkpoints = List<Moment> where is_rising(it), "must have a time or more, earliest first"
type Contacts = List<Contact> where it.size > 0, "must have a contact or more"

// With no grace at all, the alarm would be raised before the hiker could write.
type GraceMinutes = Int where it >= 1, "must be at least 1"

pub data Contact { name: Filled, address: Filled }

pub data Trip {
  id: TripId,
  hiker: Filled,
  device: Filled,          // The message service knows the hiker's satellite messenger by this.
  starts: Moment? = none,  // Devices are rented, so messages up to this time are someone else's.
  checkpoints: Checkpoints,
  grace_minutes: GraceMinutes = 30,
  sign_off: Phrase? = none,  // The hiker writes this to cancel the checkpoints that lie ahead.
  contacts: Contacts,
} where starts_in_time(starts, checkpoints), "starts must be earlier than the first checkpoint"

pub Contact is Json
pub Trip is Json { is_saved = true }

fn is_trip_id(text: Str) -> Bool {
  1 <= text.size <= 100 and text.bytes.all(byte => byte is 'a'..='z' | '0'..='9' | '-')
}

fn is_rising(times: [Moment]) -> Bool {
  times.size > 0 and every i in 1..times.size { times[i - 1] < times[i] }
}

fn starts_in_time(starts: Moment?, checkpoints: [Moment]) -> Bool {
  start = starts else return true
  checkpoints.all(due => start < due)
}

// An unknown field is refused, since it's probably a misspelled one.
pub fn parse(source: [u8]) -> Trip { json.decode_strict<Trip>(source) }

pub fn Trip.grace(self) -> Duration { 1m * @grace_minutes }

// Returns whether this whole text is the agreed phrase. U+FFFD marks damage, which may have been
// anything, so it matches nothing.
pub fn Trip.is_sign_off_phrase(self, text: Str) -> Bool {
  claim result
    == (@sign_off is some(agreed)
      and not text.contains("\u{FFFD}")
      and is_same_but_for_case(unicode.trim(text), unicode.trim(agreed)))

  phrase = @sign_off else return false
  unicode.trim(text).equals_no_case_ascii(unicode.trim(phrase)) and not text.contains("\u{FFFD}")
}

spec fn is_same_but_for_case(a: [u8], b: [u8]) -> Bool {
  a.size == b.size and every i in 0..a.size {
    a[i] == b[i]
      or (a[i] is 'A'..='Z' and b[i] == a[i] + 32)
      or (b[i] is 'A'..='Z' and a[i] == b[i] + 32)
  }
}
