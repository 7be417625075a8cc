// Why a description is refused. `place` is a path such as containers[0].packages[2].
pub data Mistake { place: Text, reason: Text }

pub fn Mistake.text(self) -> Text {
  if @place.is_empty() { @reason } else { "{@place}: {@reason}" }
}

pub fn refuse(place: Str, reason: Str) -> never { fail Mistake { place, reason } }
