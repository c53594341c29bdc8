import ./mentions
import ./units { Units }

// What a question or a figure is known by.
pub data Label { section: Text = "", text: Text, units: Units = Units {} }

pub Label is Shown {
  fn text(self) -> Text {
    section = if @section == "" { "" } else { "{@section} / " }
    if @units.listed == "" { section + @text } else { "{section}{@text} ({@units.listed})" }
  }
}

// The decisions name a label exactly as the listing prints it.
pub fn Label.name(self) -> Text { "{self}" }

pub fn Label.is_named(self, name: Str) -> Bool { @name() == name }

// Tells a figure from this many earlier ones that have its label.
pub fn Label.numbered(self, earlier: Int) -> Label {
  Label { ..self, text: if earlier == 0 { @text } else { "{@text} #{earlier + 1}" } }
}

// Replaces old wording with new, in the text and the section. The units are left as they were.
pub fn Label.renamed(self, renames: [(Text, Text)]) -> Label {
  claim result.units == @units

  var label = copy self
  for (before, after) in renames {
    label.text = if mentions.without(before, @units) is some(words) {
      label.text.replace(words, mentions.read(after).text)
    } else {
      label.text.replace(before, after)
    }

    label.section = label.section.replace(before, after)
  }

  label
}

expect "{Label { section: "Pitch", text: "Rate", units: Units.own("deg/s") }}"
  == "Pitch / Rate (deg/s)"
