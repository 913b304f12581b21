// Puts the game's findings into words.
import ./wedge { Refusal }

pub const out_of_foam = "The tray is empty. Move a wedge that's already in the box."

pub table refusal(reason: Refusal) -> Text {
  :fragile(:ear)  => "Not on her ear! It would snap."
  :fragile(:tail) => "Not on her tail! It would snap."
  :fragile(_)     => "Not on her raised paw! It would snap."
  :no_room        => "There's no room for a wedge there."
  :crowded        => "Another wedge is in the way."
}
