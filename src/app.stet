// The state of the interface, and what the designer can do to it. It knows nothing of the screen.
import ./cards { Deck }

pub data App { deck: Frozen<Deck>, selected: Size = 0 }

pub fn App.new(take deck: Deck) -> App { App { deck: Frozen.of(deck) } }
