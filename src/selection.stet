// Finds the letters and variants that a command names, and refuses a name that matches none.
import ./letters { Letter, Variant }
import ./refusals { Refusal }

// Every name on the command line is matched by this one rule.
fn named<T>(items: [T], name: Str, name_of: fn(T) -> Str) -> read T? {
  wanted = letters.normal_name(name)
  items.first_where(item => name_of(item) == wanted)
}

pub fn find_letter(all: [Letter], name: Str) -> Letter {
  named(all, name, letter => letter.name)
    else fail Refusal { message: "the file has no letter {name}" }
}

pub fn find_variant(letter: Letter, name: Str) -> Variant {
  named(letter.variants, name, variant => variant.name)
    else fail Refusal { message: "{letter.name} has no variant {name}" }
}

// Follows the names as they're given, repeats included. With no names, every letter is requested.
pub fn requested_letters(all: [Letter], names: [Text]) -> List<Letter> {
  if names.is_empty() { all } else { names.map(name => find_letter(all, name)) }
}

// Returns each requested letter once, in the order of `all`.
pub fn in_file_order(requested: [Letter], all: [Letter]) -> List<Letter> {
  names = Set.of(requested.map(letter => letter.name))
  all.filter(letter => names.has(letter.name))
}

pub fn base_of(letter: Letter, base: Text?) -> Variant {
  if base is some(name) { find_variant(letter, name) } else { letter.variants[0] }
}

// Returns the preferred name as the letters spell it. If none of them has it, it was mistyped.
pub fn preferred_among(requested: [Letter], preferred: Text?) -> Text? {
  name = try preferred
  for letter in requested {
    if named(letter.variants, name, variant => variant.name) is some(found) { return found.name }
  }

  fail Refusal { message: "no requested letter has a variant {name}" }
}
