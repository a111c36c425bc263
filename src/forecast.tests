// Predicts a task that started at 100.
fn moved(was_ready: Time?, ready: Ready?) -> Int {
  predict(:push_and_pull, Past { start: 100, ready: was_ready }, ready)
}

test moved {
  100, 130  => 130  // pushed
  100, 70   => 70   // pulled
  80, 95    => 100  // The slack absorbs the push,
  80, 110   => 110  // or a part of it.
  80, 50    => 100  // A task with slack isn't pulled.
  none, 130 => 130  // A first link pushes,
  none, 70  => 100  // but doesn't pull.
  100, none => 100  // The last link is gone.
}

test "an added task starts as soon as its links allow" {
  habit = each(Habit.all)
  expect predict(habit, none, 45) == 45 and predict(habit, none, none) == 0
}

fn by_habit(was_ready: Time?, ready: Ready) -> List<Int> {
  Habit.all.map(habit => Int(predict(habit, Past { start: 100, ready: was_ready }, ready)))
}

test by_habit {
  100, 130 => [130, 130, 130]
  100, 70  => [70, 100, 70]
  80, 95   => [100, 100, 115]
  80, 50   => [100, 100, 70]
  none, 70 => [100, 100, 100]
}
