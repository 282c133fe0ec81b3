// The county's own words for kinds of unit, types of call and the like, such as "battalion_chief".
// They have one spelling each, so that "Engine" can't silently fail to match "engine".

const code_characters = ascii_set_where(c => c is 'a'..='z' | '0'..='9' | '_')

pub type Code = Text where is_code(it), "must be 1 to 40 lower-case letters, digits or underscores"

pub fn is_code(text: Str) -> Bool {
  1 <= text.size <= 40 and text.bytes.all(c => code_characters.has(c))
}

expect is_code("battalion_chief") and is_code("type_3")
expect not is_code(each("", "Engine", "battalion chief", "engine ", "échelle"))
