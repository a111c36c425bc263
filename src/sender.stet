// Chooses a patch's format, and finds the surprises in it. Only the sender runs this, so it can
// change without a new format.
part of timing

// Returns what the receiver has to be told, to arrive at the `actual` starts of the draft's tasks.
//
// More builds can read an earlier format. So the patch gets the earliest that can carry the plans,
// unless a later one, up to the `newest`, saves corrections.
pub fn Surprises.find(
  newest: Format,
  catalog: Catalog,
  before: [Task],
  draft: Draft,
  actual: [Time],
) -> Surprises {
  require actual.size == draft.tasks.size, newest.can_carry(catalog)

  // The receiver arrives at just those starts.
  claim if result.starts(catalog, before, draft) returns starts { starts == actual }

  // On the receiver's walk, only surprises are corrected.
  claim if result.walk(catalog, before, draft) returns received {
    received is some(walk) and walk.needs(result.habit, result.corrections, actual)
  }

  // There's one for each predictor that the plans allow, and they're in the order of the formats.
  choices = Predictor.all.filter_map(predictor => predictor.format_for(catalog))
  var best = find_in(choices[0], catalog, before, draft, actual)
  for format in choices[1..] {
    if Int(format) > Int(newest) { break }
    if not may_improve_on(best, format.predictor, catalog, before, draft) { continue }
    other = find_in(format, catalog, before, draft, actual)
    if other.correction_count() < best.correction_count() { best = other }
  }

  best.surprises
}

// What one walk through the new plan found.
data Attempt {
  surprises: Surprises,
  has_circle: Bool,
  has_same_links: Bool,  // No task was edited, and no crew member's order changed.
}

fn Attempt.correction_count(self) -> Int { @surprises.corrections.size }

// Whether a later predictor is worth the time that its walk takes.
fn may_improve_on(
  best: Attempt,
  predictor: Predictor,
  catalog: Catalog,
  before: [Task],
  draft: Draft,
) -> Bool {
  if best.correction_count() == 0 { return false }

  match predictor {
    :basic => false  // It's the earliest.

    // If the new plan has no circle, and the links are as they were, the old plan had none either.
    :for_circles => best.has_circle or not best.has_same_links

    // If tasks only moved, and kept their order, one of them has to be corrected in any format.
    :for_ties => (best.correction_count() > 1 or not best.has_same_links)
      and may_have_ties(catalog, before, draft)
  }
}

// Other plans have little to gain from `for_ties`.
fn may_have_ties(catalog: Catalog, before: [Task], draft: Draft) -> Bool {
  before.any(task => task.duration == 0)
    or draft.tasks.any(task => task.duration == 0)
    or not links.ties_in(catalog, before).is_empty()
}

// The order that the sender gives a crew member's tasks that tie in the new plan. The receiver is
// told of any change that this makes to a queue.
type NewTies = keep_order | rank_by_links

// Returns the surprises in one format.
fn find_in(
  format: Format,
  catalog: Catalog,
  before: [Task],
  draft: Draft,
  actual: [Time],
) -> Attempt {
  require actual.size == draft.tasks.size

  // The other predictors go by the lines. `basic` takes no notice of a link against a tie's old
  // order, and in `for_ties` that only makes a knot.
  if format.predictor.tie_order != :links_first {
    return attempt(format, :keep_order, catalog, before, draft, actual)
  }

  ranked = attempt(format, :rank_by_links, catalog, before, draft, actual)
  if not format.carries_windows or ranked.surprises.queues.is_empty() { return ranked }

  // Ranking ties again can undo the old ranking, as in a circle, and so cost corrections where
  // nothing moved. A plan with windows has no earlier format to fall back on.
  kept = attempt(format, :keep_order, catalog, before, draft, actual)
  saved = ranked.correction_count() - kept.correction_count()
  if saved > 0 or (saved == 0 and draft.tasks == before) { kept } else { ranked }
}

// Takes the walk that the receiver will, and notes each surprise on it.
fn attempt(
  format: Format,
  ties: NewTies,
  catalog: Catalog,
  before: [Task],
  draft: Draft,
  actual: [Time],
) -> Attempt {
  require actual.size == draft.tasks.size

  var baseline = Baseline.new(format.predictor, catalog, before, draft)
  ranks = match ties {
    :keep_order => equal_ranks(draft.tasks)
    :rank_by_links => links.rank_by_links(catalog, draft.tasks, actual, baseline.order(draft.tasks))
  }

  queues = sort_queues(edit baseline.queues, draft.tasks, actual, ranks)
  has_same_links = queues.is_empty() and baseline.is_unedited()
  walk = baseline.walk(catalog, draft, queues)
  (habit, corrections) = walk.correct(actual)
  Attempt {
    surprises: Surprises { format, queues, habit, corrections },
    has_circle: walk.has_circle(),
    has_same_links,
  }
}
