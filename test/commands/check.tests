// What `check` says of the signals, their rates and their memory.
import server/scenarios { CommandResult }
import /src/fixtures { gusts }
import ./tool { mistake_from, sigstep }

fn with_gusts(more: Str) -> Text {
  """
    {gusts}
    block b(wind: real, fresh: bool) -> (alarm: bool?, peak: real?) \{
      alarm, peak = gusts(wind, fresh)
      {more}
    }
    """
}

test "check shows how many values a signal keeps, if that's more than one" with scenarios {
  equations = """
    block b(wind: real, one: int, now: int) -> (y: real) \{
      y = prev(wind, 0) + prev(wind, wind, 600) + prev(one, 0, 1) + prev(now, 0, 0)
    }
    """
  stdout = """
    signal  type  exists         memory
    wind    real  on every tick  last 600 values
    one     int   on every tick  last value
    now     int   on every tick
    y       real  on every tick

    """
  expect sigstep("check a.sig", equations) == CommandResult { stdout }
}

test "check names the signals that the compiler adds by their lines" with scenarios {
  equations = """
    block late(x: int) -> (y: int) \{ y = prev(x, x) }

    block b(x: int, clear: bool) -> (p: int?, q: int?) \{
      restart on clear \{
        p = late(x when x > 0); q = prev(q, 0, 2) + (x when x < 9)
      }
    }
    """
  stdout = """
    signal                 type  exists              memory
    x                      int   on every tick
    clear                  bool  on every tick
    p                      int   when condition@5
    q                      int   when condition@5.2  last 2 values
    condition@5            bool  on every tick
    late#1.x               int   when condition@5    first-tick flag, last value
    condition@5.2          bool  on every tick
    restart@4              bool  on every tick
    restart_waiting@4      bool  on every tick       last value
    ticks_since_restart@4  int   on every tick       last value

    """
  expect sigstep("check a.sig", equations) == CommandResult { stdout }
}

test "check doesn't name a rate by a copy that may be absent" with scenarios {
  stdout = """
    signal  type  exists             memory
    wind    real  on every tick
    fresh   bool  on every tick
    alarm   bool  when fresh
    peak    real  when gusts#1.high

    """
  expect sigstep("check a.sig", with_gusts("")) == CommandResult { stdout }
}

test "a message doesn't name a rate by a copy that may be absent" with scenarios {
  expect mistake_from("check a.sig", with_gusts("excess = peak - (25 when alarm)"))
    == "a.sig:8:17: this mixes a value that exists when gusts#1.high with one that exists when fresh and alarm"
}
