// Writes up a night, in the voice of the guitarrón player.
import ./prologue
import ./prose { Pen }
import ./story { Story }

pub fn write(tale: Story) -> Text {
  var pen = Pen(tale.seed)
  prologue.write(edit pen, tale)
  pen.text()
}
