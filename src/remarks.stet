// What the game says under the counter.
import ./app { App }
import ./kitchen { Pot, Tea }
import ./move_keys
import ./tone { Tone }

pub data Remark { text: Text, tone: Tone = :plain }

table when_weak(tea: Tea) -> Str {
  :puerh    => "The leaves have barely woken up."
  :sencha   => "It has merely been introduced to the water."
  :green    => "It's more of a rumor than a tea."
  :oolong   => "The black dragon is still asleep."
  :black    => "You could read the newspaper through it."
  :mint     => "It's like a toothbrush, remembered."
  :rooibos  => "It's only blushing."
  :hibiscus => "It's pink, and that is all it is."
  :chai     => "The spices haven't met yet."
}

table when_perfect(tea: Tea) -> Str {
  :puerh    => "Dark as a forest floor, and twice as smooth."
  :sencha   => "Sweet as a spring lawn."
  :green    => "Bright, fresh and a little smug."
  :oolong   => "Orchids, toast and honey."
  :black    => "Brisk enough to start a Monday."
  :mint     => "Cool and hot at once."
  :rooibos  => "Red as a Cape sunset."
  :hibiscus => "Tart, ruby and splendid."
  :chai     => "Every spice has had its say."
}

table when_bitter(tea: Tea) -> Str {
  :puerh    => "It tastes of the cellar it was aged in."
  :sencha   => "It tastes like the inside of a lawnmower."
  :green    => "It has gone from spring meadow to boiled spinach."
  :oolong   => "The black dragon bites."
  :black    => "You could tan a saddle in it."
  :mint     => "It would clear a drain."
  :rooibos  => "It tastes like a wet fence."
  :hibiscus => "Your face may never unfold."
  :chai     => "The cloves have seized power."
}

pub fn of(app: App) -> Remark {
  if app.game.is_won() { return on_win(app) }
  match app.notice {
    some(:refused(:wait)) => Remark { text: "No sand is running. Flip a glass first." }
    some(:refused(_)) => Remark { text: "That pot has been poured. Press u to undo." }
    some(:hint(moves)) => Remark {
      text: "Hint: press {moves.map(move => move_keys.name_for(move)).join(", then ")}.",
      tone: :active,
    }
    some(:best_out_of_reach) => Remark {
      text: "The best time can't be matched from here. Undo, and ask again.",
      tone: :active,
    }
    none => on_play(app)
  }
}

fn on_win(app: App) -> Remark {
  (clock, best) = (app.game.play.clock, app.best_time())
  served = "Served in {minutes(clock)}"
  text = if clock > best {
    "{served}, but it can be done in {best}. Press r to try again, or Enter to go on."
  } else if app.game.is_helped {
    "{served}, the best time, with a hint. Press r to try without, or Enter to go on."
  } else if app.marks().all(mark => mark is :matched_with_help | :matched_best) {
    "{served}, and that's the best time in every round. Sit down and have a cup yourself."
  } else {
    "{served}, and nobody could do it faster. Press Enter to go on."
  }

  Remark { text, tone: :good }
}

// A pot that was just poured is tasted first. After that, the most urgent thing is said.
fn on_play(app: App) -> Remark {
  step = app.game.play.last_step else return Remark { text: app.round().intro }
  pots = app.game.play.kitchen.pots
  if step.move is :pour(at) and pots[at].is_spoiled() { return on_spoiled(pots[at]) }
  if pots.first_where(pot => pot.is_spoiled()) is some(pot) { return on_spoiled(pot) }
  if step.move is :pour(at) {
    return Remark {
      text: "{pots[at].tea.title}, just right. {when_perfect(pots[at].tea)}",
      tone: :good,
    }
  }

  if pots.first_where(pot => pot.stage is :steeping and pot.steeped == pot.tea.minutes)
      is some(pot) {
    return Remark {
      text: "{name(pot)} is ready. Pour it before any more sand falls.",
      tone: :active,
    }
  }

  // This mustn't promise a win, since a pot can be past saving before it's spoiled.
  if app.game.play.clock > app.best_time() {
    return Remark { text: "The best time has gone by, but a slower win counts too." }
  }

  Remark { text: app.round().intro, tone: :quiet }
}

fn on_spoiled(pot: Pot) -> Remark {
  extra = pot.steeped - pot.tea.minutes
  verdict = if extra > 0 {
    "is bitter, {minutes(extra)} over. {when_bitter(pot.tea)}"
  } else if pot.steeped == 0 {
    "never steeped. That's a cup of hot water."
  } else {
    "is weak, {minutes(-extra)} short. {when_weak(pot.tea)}"
  }

  Remark { text: "{name(pot)} {verdict} Press u to undo.", tone: :bad }
}

fn name(pot: Pot) -> Text {
  // Chai already means tea.
  if pot.tea is :chai { "The chai" } else { "The {pot.tea.title.lower_ascii()} tea" }
}

fn minutes(count: Int) -> Text { count.with_noun("minute", "minutes") }
