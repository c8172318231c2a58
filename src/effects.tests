import ./samples { sixteen_trials, trials_of }
import ./trial { Trial, in_batch }

fn group_labels(factor_count: Size, trials: [Trial]) -> Text {
  groups(all(factor_count), in_batch(trials, 1))
    .map(group => group.label().replace(" ", ""))
    .join(" ")
}

test "the textbook design has the textbook's alias chains" {
  expect group_labels(7, sixteen_trials())
    == "average A B C D E F G AB=CE=FG AC=BE=DG AD=CG=EF AE=BC=DF AF=BG=DE AG=BF=CD BD=CF=EG"
}

test "opposite columns are grouped, with a minus" {
  expect group_labels(3, trials_of("--- +-+ -++ ++-")) == "average A=-BC B=-AC C=-AB"
}

test "a factor that never changes can't be told from the average" {
  expect group_labels(2, trials_of("-- +-")) == "average=-B A=-AB"
}

test "every factor and every pair is an effect, once" {
  expect all(4).map(effect => effect.label()).join(" ") == "average A B C D AB AC AD BC BD CD"
}

test "each batch but the lowest has a shift, in order and just after the average" {
  trials = [10, 3, 4, 10].flat_map(batch => in_batch(trials_of("--"), Batch(batch)))
  expect of_trials(2, trials).map(effect => effect.label()).join(", ")
    == "average, batch 4, batch 10, A, B, AB"
  expect of_trials(2, trials[..1]) == all(2) and of_trials(2, []) == all(2)
}
