// What a question or a figure is known by. `units` is in its standard spelling, and "" for none.
pub data Label { section: Text = "", text: Text, units: Text = "" }

pub Label is Shown {
  fn text(self) -> Text {
    section = if @section == "" { "" } else { "{@section} / " }
    if @units == "" { section + @text } else { "{section}{@text} ({@units})" }
  }
}

expect "{Label { section: "Pitch", text: "Rate", units: "deg/s" }}" == "Pitch / Rate (deg/s)"
