// The names that researchers give to things. A name is one word of the protocol, in either
// direction, so it has no spaces and nothing that a terminal would act on.

pub type Name = Text where is_name(it)

fn is_name(text: Str) -> Bool {
  1 <= text.size <= 64
    and text.bytes.all(c => c is 'a'..='z' | 'A'..='Z' | '0'..='9' | '-' | '_' | '.')
}
