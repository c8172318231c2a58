import ./effects
import ./exact
import ./samples { trials_of }
import ./trial { in_batch }

fn group_sizes(factor_count: Size, tile_count: Size) -> List<Int> {
  found = effects.groups(effects.all(factor_count), in_batch(trials(factor_count, tile_count), 1))
  found.map(group => group.effects.size)
}

expect sizes(1) == [2, 4, 8, 16] and sizes(7) == [8, 16, 32, 64] and sizes(8)[0] == 16
expect trials(3, 4) == trials_of("--+ +-- -+- +++")
expect trials(1, 4) == trials_of("- + - +")

test "every factor is balanced, and independent of every other" {
  factor_count = each(1..=12)
  rows = trials(factor_count, sizes(factor_count)[each(0..4)])
  for effect in effects.all(factor_count)[1..] {
    expect in_batch(rows, 1).sum(trial => exact.sign_of(effect, trial)) == 0
  }
}

test "with twice as many tiles as factors, no factor has a twin" {
  factor_count = each(2..=16)
  tile_count =
    sizes(factor_count).first_where(size => size >= 2 * factor_count) else panic("one is")
  expect group_sizes(factor_count, tile_count)[..factor_count + 1].all(size => size == 1)
}

test "the common sizes have as few twins as the published designs" {
  expect group_sizes(5, 16).all(size => size == 1)
  expect group_sizes(6, 32).all(size => size == 1)
  expect group_sizes(8, 64).all(size => size == 1)
  expect group_sizes(7, 16).filter(size => size > 1) == [3, 3, 3, 3, 3, 3, 3]
  expect group_sizes(7, 32).filter(size => size > 1) == [2, 2, 2]
}
