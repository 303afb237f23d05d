const max_name_size = 64

// The name of a target or a filter. It has to be one word in a reply.
pub type Name = Text where is_name(it)

fn is_name(text: Str) -> Bool {
  1 <= text.size <= max_name_size
    and text.char_list().all(c => not c.is_space() and not c.is_unsafe_to_print())
}
