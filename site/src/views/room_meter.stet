// Shows how much of its room a label takes, in the place where it has least to spare.
import ../rules/layout { Words }
import ../rules/screens { tightest_slot }

pub view RoomMeter(words: Words, text: Str) {
  slot = tightest_slot(words, text)
  width = slot.font.width(text)

  <span class="room" class.over={width > slot.room}>
    <span class="track" aria-hidden="true">
      <span style.width="{min(100, width * 100 / slot.room)}%"></span>
    </span>
    "{width} of {slot.room} px"
  </span>
}
