// The holes' ids, end to end, which takes a fraction of the memory of a Text for each.

pub type Ids { text: Text = "", ends: List<Size> = [] }
  claim (@ends.last() else 0) == @text.size
  claim every j in 0..@ends.size {
    every i in 0..j { @ends[i] <= @ends[j] }
  }

Ids is Equal

pub fn Ids.new() -> Ids { Ids {} }
pub fn Ids.size(self) -> Size { @ends.size }

pub spec fn Ids.at(self, index: Int) -> [u8] {
  require 0 <= index < @size()

  @text.bytes[(if index == 0 { 0 } else { @ends[index - 1] })..@ends[index]]
}

pub fn Ids.get(self, index: Size) -> Str {
  require index < @size()
  claim result.bytes == @at(index)

  @text[(if index == 0 { 0 } else { @ends[index - 1] })..@ends[index]]
}

pub fn Ids.add(edit self, id: Str) {
  // An id reads back as it was added, whatever is added after it.
  claim @size() == old @size() + 1 and @at(@size() - 1) == id.bytes
  claim every index in 0..old @size() { @at(index) == (old self).at(index) }

  @text.add(id)
  @ends.push(@text.size)
}
