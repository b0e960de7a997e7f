import system { FakeLog, FakeStdout }

test "the demo prints its report" {
  var stdout = FakeStdout.new()
  code = with Console = edit stdout, Log = FakeLog.new() { main() }
  expect code == 0
  expect stdout.out.utf8_lossy() == """
    Targets
    route: [1100, 1020, 1002]
    cargo: [450, 490, 499]

    Targets reached (a range means that cutoffs leave it open)
    budget  1 s  10 s  100 s  600 s  1000 s
    anneal  0%   0%    50%    58%    58%
    exact   0%   0%    0%     83%    83% to 100%
    greedy  0%   50%   50%    50%    50%

    Leaders
    from 0 s: nobody
    from 2 s: greedy
    from 90 s: anneal and greedy
    from 120 s: anneal
    from 450 s: exact

    Clear leads at a strictness of 3
    none, so any lead may be luck

    Clear leads at a strictness of 1
    from 2 s: greedy, clear from 3 s to 39 s

    Contests at 10 s, at a strictness of 1
    anneal less exact: 0%, with a margin of 0%, so neither is clearly ahead
    anneal less greedy: -50%, with a margin of 26%, so greedy is clearly ahead
      greedy is on route
      greedy is on cargo
    exact less greedy: -50%, with a margin of 37%, so greedy is clearly ahead
    contenders: greedy

    Pairs at 600 s
    anneal and greedy: 83%, a gain of 25%
    anneal and exact: 100%, a gain of 17%
    exact and greedy: 83%, a gain of 0%

    Dividing 400 s reaches 100%, and leaves 77 s
    run greedy for 3 s
    run anneal for 120 s
    run exact for 200 s

    Dividing 400 s into turns of at least 30 s reaches 100%, and leaves 50 s
    run greedy for 30 s
    run anneal for 120 s
    run exact for 200 s

    """
}
