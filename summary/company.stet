// Tells the company's own frames from those of frameworks, and says which frames it hides.

import ../model { Frame, Style }

// An empty prefix would match every frame, and usually means that a setting is missing.
pub type Prefix = Text where it.size > 0

pub data Company { prefixes: [Prefix], style: Style, hidden_prefixes: [Prefix] = [] }

// Folders of other people's code, which often lie inside the company's own.
const dependency_folders: List<Text> = ["node_modules", "site-packages", "dist-packages", "vendor"]

const separators = ascii_set("/\\")

pub fn Company.owns(self, frame: Frame) -> Bool { matches(frame, @prefixes, @style) }

pub fn Company.hides(self, frame: Frame) -> Bool { matches(frame, @hidden_prefixes, @style) }

fn matches(frame: Frame, prefixes: [Prefix], style: Style) -> Bool {
  prefixes.any(prefix => match style {
    :java => after(frame.function, prefix) is not none
    :python | :node => is_in_folder(frame.location, prefix)
    :go => after(frame.function, prefix) is not none or is_in_folder(frame.location, prefix)
  })
}

fn is_in_folder(location: Str, folder: Prefix) -> Bool {
  url = location.strip_prefix("file://") else return is_path_in(location, folder)
  is_path_in(url, folder) or (url.percent_decode() is some(path) and is_path_in(path, folder))
}

fn is_path_in(path: Str, folder: Prefix) -> Bool {
  rest = after(path, folder) else return false
  not rest.split_in(separators).any(part => dependency_folders.has(part))
}

// Returns what follows the prefix, unless that would split a word: com.acme isn't com.acmeish.
fn after(name: Str, prefix: Prefix) -> Str? {
  rest = try name.strip_prefix(prefix)
  splits_word =
    rest.get(0) is some(next) and is_word_byte(next) and is_word_byte(prefix[prefix.size - 1])
  if splits_word { none } else { rest }
}

fn is_word_byte(b: u8) -> Bool { b.is_letter() or b.is_digit() or b is '_' | '-' or b >= 0x80 }
