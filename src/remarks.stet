// The helper's remarks that are waiting for room in the shopper's speech.
import ./phrase { Phrase }

// About half a minute at the usual rate, which is also the longest that a correction waits for one.
const max_remark_size = 500
const max_held = 100

pub data Remark { number: Int, text: Phrase }

pub type Remarks { pub readonly held: List<Remark> = [], accepted_count: Int = 0 }

pub type RemarkError = too_long | too_many

pub fn Remarks.new() -> Remarks { Remarks {} }

// Returns the remark's number.
pub fn Remarks.hold(edit self, text: Phrase) -> Int fails RemarkError {
  claim succeeds == (text.size <= 500 and (old @held).size < 100)
  claim @held == if succeeds { old @held + [Remark { number: result, text }] } else { old @held }

  if text.size > max_remark_size { fail RemarkError.too_long }
  if @held.size >= max_held { fail RemarkError.too_many }
  @accepted_count += 1
  @held.push(Remark { number: @accepted_count, text })
  @accepted_count
}

pub fn Remarks.release(edit self) -> Remark {
  require not @held.is_empty()
  claim old @held == [result] + @held

  @held.remove(0)
}

pub fn Remarks.discard(edit self) { @held.clear() }
