import random { Rng }

// No two of these begin with the same letter, so a planet's names are easy to tell apart.
const beginnings: List<Text> = [
  "Aur", "Bel", "Cald", "Dray", "Esk", "Fenn", "Gal", "Hesp", "Ith", "Jor", "Kest", "Lum", "Mer",
  "Nov", "Orr", "Pell", "Quill", "Rav", "Sol", "Tam", "Umb", "Var", "Wend", "Yar", "Zeph",
]

const endings: List<Text> = [
  "ia", "ora", "is", "ana", "eth", "ica", "une", "ara", "os", "enna", "and", "ium",
]

pub fn for_fragments(edit rng: Rng, count: Size) -> List<Text> {
  (first, last) = (rng.sample(beginnings, count), rng.sample(endings, count))
  List.filled_by(count, i => first[i] + last[i])
}

pub fn for_landmass(edit rng: Rng) -> Text { "{beginnings[rng.below(beginnings.size)]}agaea" }
