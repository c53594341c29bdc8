import ./mentions
import ./units { Units }
import ./words { all_words }

// What a question or a figure is known by.
pub data Label { section: Text = "", text: Text, units: Units = Units {} }

pub Label is Shown {
  fn text(self) -> Text {
    section = if @section == "" { "" } else { "{@section} / " }
    if @units.listed == "" { section + @text } else { "{section}{@text} ({@units.listed})" }
  }
}

// The decisions name a label exactly as the listing prints it.
pub fn Label.name(self) -> Text { "{self}" }

pub fn Label.is_named(self, name: Str) -> Bool { @name() == name }

// They give a value as the listing prints it too.
pub fn listed_value(value: Text?) -> Text {
  if value is some(text) and text != "" { text } else { "(nothing)" }
}

// Whether an option's words pick out this label: each is in its text or its section, or else is one
// of its units. Units alone don't pick anything out.
pub fn Label.is_covered_by(self, option: Str) -> Bool {
  // The A of "Filter A" is read as amperes, but an option may have it in either case.
  with_capital = "{option} ".replace(" a ", " A ")
  @has_words_of(option) or [option, with_capital[..]].any(written => {
    mentions.without(written, @units) is some(rest) and @has_words_of(rest)
  })
}

fn Label.has_words_of(self, option: Str) -> Bool {
  own = all_words(@text) + all_words(@section)
  signs = ["%", "°", "℃"].filter(sign => option.contains(sign))
  all_words(option).all(word => own.has(word))
    and signs.all(sign => @text.contains(sign) or @section.contains(sign))
}

// Tells a figure from this many earlier ones that have its label.
pub fn Label.numbered(self, earlier: Int) -> Label {
  Label { ..self, text: if earlier == 0 { @text } else { "{@text} #{earlier + 1}" } }
}

// Replaces old wording with new, in the text and the section. The units are left as they were.
pub fn Label.renamed(self, renames: [(Text, Text)]) -> Label {
  claim result.units == @units

  var label = copy self
  for (before, after) in renames {
    label.text = if mentions.without(before, @units) is some(words) {
      label.text.replace(words, mentions.read(after).text)
    } else {
      label.text.replace(before, after)
    }

    label.section = label.section.replace(before, after)
  }

  label
}

expect "{Label { section: "Pitch", text: "Rate", units: Units.own("deg/s") }}"
  == "Pitch / Rate (deg/s)"
