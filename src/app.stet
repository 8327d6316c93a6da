// The state of the interface, and what the designer can do to it. It knows nothing of the screen.
import unicode
import ./arrangement { Arrangement }
import ./cards { Deck, Quality }
import ./filters { Criterion, Filter, Tab }
import ./history { History }
import ./meaning
import ./pages { Page, Rival, is_true_of }
import ./ranking { Ranking }
import ./statements { Change, Statements }
import ./storage { Effect, Request }

pub type Facet = card_type | cost

// A menu of the ways to filter by one facet.
pub data Picker { facet: Facet, choices: List<Criterion>, selected: Size }

// An order that hasn't been saved yet. `on_cards` has the column's words.
pub data OrderDraft { arrangement: Arrangement, on_cards: List<Text>, selected: Size = 0 }

// What `whole` could include. The choices stay as they are while the menu is open, so one that's
// taken back by mistake can be chosen again.
pub data InclusionMenu { whole: Quality, choices: List<Quality>, selected: Size = 0 }

// The state is copied at each key, so the cards and the ranking are shared.
pub type App {
  // The cards as the file has them. Those in the ranking have what's stated filled in.
  pub readonly written: Frozen<Deck>,
  pub readonly ranking: Frozen<Ranking>,
  pub readonly statements: Statements,
  pub readonly history: History = History.new(),
  pub tab: Tab = :unbeaten,
  pub filter: Filter = Filter {},
  // A row of the list of cards.
  pub selected: Size = 0,
  pub picker: Picker? = none,
  pub is_searching: Bool = false,
  // The cards that have been opened one from another. The last is on the screen.
  pub readonly trail: List<Page> = [],
  pub readonly pinned: Size? = none,
  // The selected row, while the screen of qualities is open.
  pub quality_row: Size? = none,
  pub order_draft: OrderDraft? = none,
  pub inclusion_menu: InclusionMenu? = none,
  pub is_showing_help: Bool = false,
  // This is shown until the next key.
  pub notice: Text = "",
}
  // The ranking is never out of step with what the designer has stated.
  claim @ranking == rank(@written, @statements)
  claim @ranking.deck == meaning.filled_in(@written, @statements)
  claim every at, quality in @ranking.deck.qualities {
    @ranking.stances[at] == (@statements.stated(quality) else :different)
  }

  // Filling the cards in leaves them the ones that were read.
  claim @ranking.deck.is_faithful_to(@written)

  // No open page is out of step with the ranking or the pin.
  claim every page in @trail { is_true_of(page, @ranking, @pinned) }

// If nothing has been stated yet, that's where the designer starts.
pub fn App.new(take deck: Deck, take statements: Statements) -> App {
  claim result.written == old deck and identical(result.statements, old statements)

  ranking = rank(deck, statements)
  qualities = ranking.deck.qualities
  is_fresh = qualities.size > 0 and qualities.all(quality => statements.stated(quality) is none)
  App {
    written: Frozen.of(deck),
    ranking,
    statements,
    quality_row: if is_fresh { 0 } else { none },
  }
}

fn rank(written: Deck, statements: Statements) -> Frozen<Ranking> {
  deck = meaning.filled_in(written, statements)
  stances = deck.qualities.map(quality => statements.stance_on(quality))
  Frozen.of(Ranking.new(deck, stances))
}

pub fn App.cards_in(self, tab: Tab) -> List<Size> { filters.cards_in(@ranking, tab, @filter) }

fn App.selected_card(self) -> Size? { @cards_in(@tab).get(@selected) }

// If the card isn't listed, the selection stays on its row.
fn App.select_card(edit self, card: Size?) {
  if card is some(wanted) and @cards_in(@tab).find(wanted) is some(row) { @selected = row }
}

// An inclusion can bring in a keyword or take one away, so it moves rows just as a reload does.
fn App.select_quality_again(edit self, earlier: Deck) {
  if @quality_row is some(row) and earlier.qualities.get(row) is some(selected) {
    @quality_row = @ranking.deck.position_of(selected) else row
  }
}

pub fn App.show_tab(edit self, tab: Tab) {
  if tab != @tab { (@tab, @selected) = (tab, 0) }
}

pub fn App.set_filter(edit self, take filter: Filter) {
  if filter != @filter { (@filter, @selected) = (filter, 0) }
}

pub fn App.open_picker(edit self, facet: Facet) {
  (choices, current) = match facet {
    :card_type => (filters.type_choices(@ranking.deck), @filter.by_type)
    :cost => (filters.cost_choices(@ranking.deck), @filter.by_cost)
  }

  @picker = Picker { facet, choices, selected: choices.find(current) else 0 }
}

pub fn App.apply_picker(edit self) {
  picker = @picker.take() else return
  choice = picker.choices[picker.selected]
  @set_filter(match picker.facet {
    :card_type => Filter { ..@filter, by_type: choice }
    :cost => Filter { ..@filter, by_cost: choice }
  })
}

pub fn App.unstated_count(self) -> Size {
  @ranking.deck.qualities.count(quality => @statements.stated(quality) is none)
}

// `effect` is what saving the change returned.
pub fn App.state(edit self, change: Change, effect: Effect) {
  claim @written == old @written
  claim every other: Quality {
    @statements.stated(other)
      == if change is :stance(quality, stance) and other.is_same_as(quality) {
        stance
      } else {
        (old @statements).stated(other)
      }
  }

  @history.record(change, effect, @statements)
  @apply(change)
}

// Undoes the latest statement. The caller names what it saved, so that claims can tie the two
// together.
pub fn App.undo(edit self, saved: Request) {
  proved require @history.undos.last() is some(next) and match next.effect_on_file {
    :replaced(earlier) => saved == :replace(next.change, earlier)
    :already_there => saved == :confirm(next.change)
  }

  claim @written == old @written
  claim if (old @history).undos.last() is some(next) and next.for_window() is :one(change) {
    App.apply(_, change) called
  }

  latest = @history.remove_latest()
  match latest.for_window() {
    :all(statements) => @rank_by(statements.value)
    :one(change) => @apply(change)
    :nothing => {}
  }

  if @ranking.deck.position_of(latest.change.quality()) is some(row) { @quality_row = row }
}

pub fn App.skip_undo(edit self) { @history.skip_latest() }

fn App.apply(edit self, change: Change) {
  var statements = @statements
  statements.apply(change)
  @rank_by(statements)
}

fn App.rank_by(edit self, take statements: Statements) {
  claim identical(@statements, old statements)
  claim @written == old @written and identical(@history, old @history)

  earlier = @ranking
  selected_card = @selected_card()
  (@ranking, @statements) = (rank(@written, statements), statements)
  @trail = reopened(@trail, earlier.deck, @ranking, @pinned)
  @select_card(selected_card)
  @select_quality_again(earlier.deck)
}

// After a statement and its undo, every card stands as it did before. This is only here to be
// proved.
pub fn undo_restores_standings(take app: App, change: Change, effect: Effect) -> Bool {
  claim result

  (earlier, count) = (app.ranking, app.history.undos.size)
  app.state(change, effect)
  if app.history.undos.size == count { return true }
  app.undo(app.history.undos[count].for_file())
  app.ranking == earlier
}

pub fn App.open(edit self, card: Size) { @trail.push(Page.new(@ranking, card, @pinned)) }

pub fn App.go_back(edit self) { _ = @trail.pop() }

pub fn App.return_to_list(edit self) { @trail.clear() }

pub fn App.select_rival(edit self, row: Size) {
  if edit @trail.last() is some(page) { page.selected = row }
}

pub fn App.toggle_pin(edit self, card: Size) {
  name = @ranking.deck.cards[card].name
  (@pinned, @notice) = if @pinned == card {
    (none, "{name} is no longer pinned.")
  } else {
    (card, "{name} is pinned. Open any other card to compare the two.")
  }

  @trail = reopened(@trail, @ranking.deck, @ranking, @pinned)
}

// Takes the files as they are now. Whatever is selected, open or pinned is found again by name.
pub fn App.reload(edit self, take deck: Deck, take statements: Statements) {
  claim @written == old deck and identical(@statements, old statements)

  earlier = @ranking
  selected_card = @selected_card()
  (@ranking, @statements) = (rank(deck, statements), statements)
  @written = Frozen.of(deck)
  @history.note_reload()

  @pinned = find_again(@pinned, earlier.deck, @ranking.deck)
  @trail = reopened(@trail, earlier.deck, @ranking, @pinned)
  @select_card(find_again(selected_card, earlier.deck, @ranking.deck))
  @select_quality_again(earlier.deck)
  @notice = "Reloaded {@ranking.deck.cards.size.with_noun("card", "cards")}."
}

fn reopened(trail: [Page], earlier: Deck, ranking: Ranking, pinned: Size?) -> List<Page> {
  claim every page in result { is_true_of(page, ranking, pinned) }

  var opened = List<Page>()
  for page in trail {
    card = find_again(page.card, earlier, ranking.deck) else continue
    var again = Page.new(ranking, card, pinned)
    if page.rival() is some(rival)
        and find_again(rival.card, earlier, ranking.deck) is some(other) {
      again.selected = again.row_of(Rival { ..rival, card: other }) else again.selected
    }

    opened.push(again)
  }

  opened
}

fn find_again(position: Size?, earlier: Deck, deck: Deck) -> Size? {
  key = unicode.name_key(earlier.cards[try position].name)
  deck.cards.find_where(card => unicode.name_key(card.name) == key)
}
