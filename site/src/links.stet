// A link names its carol by number, as in `?carol=9`.
import router
import ./carol { Number }

// The carol that the page's address names, if any.
pub fn named_carol() -> Number? { Number.of(try (try router.query("carol")).to_int()) }

// Whether the address tries to name a carol, and doesn't.
pub fn is_damaged() -> Bool { router.query("carol") is not none and named_carol() is none }

pub fn put_in_address(number: Number) { router.replace("?carol={number}") }
