// Says what's an accent: any mark on a Latin, Greek or Cyrillic letter. The marks of other scripts
// are often vowels, so they count as letters.
import unicode

// Takes letters that are in lower case and decomposed, and returns them without their accents.
pub fn remove(letters: [Char]) -> List<Char> {
  var bare = List<Char>()
  bare.reserve(letters.size)
  for char in letters {
    if char < '\u{80}' {
      bare.push(char)
    } else if not (is_mark(char) and bare.last() is some(base) and takes_accents(base)) {
      bare.push(base_letters.get(char) else char)
    }
  }

  bare
}

pub fn is_mark(char: Char) -> Bool {
  char >= '\u{300}' and unicode.category(char) is :nonspacing_mark
}

fn takes_accents(char: Char) -> Bool { unicode.script(char) is :latin | :greek | :cyrillic }

// Unicode doesn't decompose a letter that has a stroke, a bar, a hook or a tail. Each of these is a
// plain letter, followed by those that Unicode names after it, such as "L with stroke".
const families: List<Text> = [
  "aᶏⱥ", "bƀƃɓᵬᶀꞗ", "cƈȼɕꞓꞔ", "dđƌȡɖɗᵭᶁᶑꟈ", "eɇᶒⱸꬳꬴ", "fƒᵮᶂꞙ", "gǥɠᶃꞡ", "hħɦⱨꞕ", "iɨᶖ", "jɉʝ",
  "kƙᶄⱪꝁꝃꝅꞣ", "lŀłƚȴɫɬɭᶅⱡꝉꞎꬷꬸꬹ", "mɱᵯᶆꬺ", "nƞȵɲɳᵰᶇꞑꞥꬻ", "oøɵⱺꝋꝍ", "pƥᵱᵽᶈꝑꝓꝕ", "qɋʠꝗꝙ", "rɍɼɽɾᵲᵳᶉꞧꭉ",
  "sȿʂᵴᶊꞩꟊ", "tŧƫƭȶʈᵵⱦ", "uʉᶙꞹꭎꭒ", "vʋᶌⱱⱴꝟ", "wⱳ", "xᶍꭖꭗꭘꭙ", "yƴɏỿꭚ", "zƶȥɀʐʑᵶᶎⱬ", "гґғҕӷӻ", "жҗ",
  "зҙ", "иҋ", "кқҝҟӄ", "лӆԓԡԯ", "мӎ", "нңӈӊԣԩ", "оө", "пҧԥ", "рҏ", "сҫ", "тҭꚋ", "хҳӽӿ", "чҷҹ", "ѡѽ",
  "үұ", "һԧ", "ҽҿ",
]

const base_letters: Map<Char, Char> = Map.of_pairs(families.flat_map(family => {
  chars = family.char_list()
  chars[1..].map(marked => (marked, chars[0]))
}))
