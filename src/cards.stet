// The cards of a prototype.

pub data Card { name: Text, type_name: Text }

pub data Deck { cards: List<Card> }
