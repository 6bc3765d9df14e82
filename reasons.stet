// Limits the size of a failure's reason. Each call that fails and each broken reference that's sent
// has its own copy, so a peer could multiply a long one.
import ./wire { Failure }

const max_reason_size = 1024

// The only kind of failure that a session keeps or passes on.
pub type ShortFailure = Failure where fits(it)

fn fits(failure: Failure) -> Bool {
  if failure is :refused(reason) { reason.size <= max_reason_size } else { true }
}

pub fn cut_reason(failure: Failure) -> ShortFailure {
  // A long reason keeps as many whole characters as fit, and any other failure is unchanged.
  claim if failure is :refused(reason) and reason.size > 1024 {
    result is :refused(kept)
      and kept.size <= 1024
      and kept.bytes == reason.bytes[..kept.size]
      and every end in kept.size + 1..=1024 { not reason.is_boundary(end) }
  } else {
    result == failure
  }

  // This is a copy, since a text that's truncated in place would keep all of its memory.
  if failure is :refused(reason) { :refused(reason.first_bytes(max_reason_size)) } else { failure }
}
