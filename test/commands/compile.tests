// The text that `compile` prints, and the names in it.
import server/scenarios { CommandResult }
import ./tool { mistake_from, sigstep }

fn double_with(modes: Str) -> Text {
  "modes {modes}\n\nblock double(x: real) -> (y: real) \{\n  y = 2 * x\n}\n"
}

test "a history is saved beside the other memory, and modes share one chain" with scenarios {
  equations = """
    modes Gear = off | low | high

    block b(on: bool, gear: Gear, x: real) -> (y: real?, v: real) \{
      k = prev(x, 0, 3)
      when on \{ u = k }
      when gear is off \{ v = k } else when gear is low \{ v = prev(v, k) } else \{ v = 0 }
      when on \{ y = u + k }
    }
    """
  stdout = """
    // Made by sigstep from the block b. Change the equations, and not this file.
    // To get the numbers that `sigstep run` does, build it with -ffp-contract=off and no -ffast-math.
    #include <math.h>
    #include <stdbool.h>
    #include <stdint.h>

    typedef enum \{ b_off, b_low, b_high } b_gear;

    typedef struct \{
      bool on;
      b_gear gear;
      double x;
    } b_inputs;

    typedef struct \{
      bool has_y;
      double y;  // Only set if has_y.
      double v;
    } b_outputs;

    typedef struct \{
      struct \{ double values[3]; int end, size; } past_x;
      bool had_v;
      double last_v;
    } b_memory;

    static int b_fail(int line, int *fault) \{
      if (*fault == 0) *fault = line;
      return 0;
    }

    static double b_finite(double x, int line, int *fault) \{
      return isfinite(x) ? x : b_fail(line, fault);
    }

    static int b_known_mode(int mode, int count, int line, int *fault) \{
      return 0 <= mode && mode < count ? mode : b_fail(line, fault);
    }

    // Call this before the first tick.
    void b_reset(b_memory *memory) \{
      for (int i = 0; i < 3; i++) memory->past_x.values[i] = 0.0;
      memory->past_x.end = memory->past_x.size = 0;
      memory->had_v = false;
      memory->last_v = 0.0;
    }

    // Runs one tick, and returns 0. If a reading is invalid, or some arithmetic has no answer, it
    // changes nothing and returns the line of that input or equation.
    int b_step(b_memory *memory, const b_inputs *in, b_outputs *out) \{
      struct \{
        bool past_x;
        bool had_v;
        double last_v;
      } next;
      next.past_x = false;
      next.had_v = memory->had_v;
      next.last_v = memory->last_v;
      int fault = 0;
      bool on = 0;
      b_gear gear = 0;
      double x = 0;
      (void)x;
      double y = 0;
      double v = 0;
      double k = 0;
      double u = 0;

      on = in->on;
      gear = b_known_mode(in->gear, 3, 3, &fault);
      x = b_finite(in->x, 3, &fault);
      next.past_x = true;
      k = (memory->past_x.size >= 3) ? memory->past_x.values[memory->past_x.end] : 0.0;
      if (gear == b_off) \{
        v = k;
        next.had_v = true;
        next.last_v = v;
      } else if (gear == b_low) \{
        v = memory->had_v ? memory->last_v : k;
        next.had_v = true;
        next.last_v = v;
      } else \{
        v = 0.0;
        next.had_v = true;
        next.last_v = v;
      }
      if (on) \{
        u = k;
        y = b_finite(u + k, 7, &fault);
      }

      if (fault) return fault;
      if (next.past_x) \{
        memory->past_x.values[memory->past_x.end] = x;
        memory->past_x.end = (memory->past_x.end + 1) % 3;
        if (memory->past_x.size < 3) memory->past_x.size++;
      }
      memory->had_v = next.had_v;
      memory->last_v = next.last_v;
      out->has_y = on;
      if (out->has_y) out->y = y;
      out->v = v;
      return 0;
    }

    """
  expect sigstep("compile a.sig", equations) == CommandResult { stdout }
}

test "a name that only meets a reserved word or another group gets a number" with scenarios {
  equations = """
    block b(has_y: bool, long: bool, Año: bool) -> (y: bool?) \{
      ano = long and Año
      y = ano when has_y
    }
    """
  stdout = """
    // Made by sigstep from the block b. Change the equations, and not this file.
    // To get the numbers that `sigstep run` does, build it with -ffp-contract=off and no -ffast-math.
    #include <math.h>
    #include <stdbool.h>
    #include <stdint.h>

    typedef struct \{
      bool has_y;
      bool long_2;  // This is long.
      bool ano;  // This is Año.
    } b_inputs;

    typedef struct \{
      bool has_y_2;
      bool y;  // Only set if has_y_2.
    } b_outputs;

    typedef struct \{
      char unused;  // C has no empty structs.
    } b_memory;

    // Call this before the first tick.
    void b_reset(b_memory *memory) \{
      memory->unused = 0;
    }

    // Runs one tick, and returns 0. If a reading is invalid, or some arithmetic has no answer, it
    // changes nothing and returns the line of that input or equation.
    int b_step(b_memory *memory, const b_inputs *in, b_outputs *out) \{
      b_memory next = *memory;
      int fault = 0;
      bool has_y = 0;
      bool long_2 = 0;
      bool ano = 0;
      bool y = 0;
      bool ano_2 = 0;

      has_y = in->has_y;
      long_2 = in->long_2;
      ano = in->ano;
      ano_2 = long_2 && ano;
      if (has_y) \{
        y = ano_2;
      }

      if (fault) return fault;
      *memory = next;
      out->has_y_2 = has_y;
      if (out->has_y_2) out->y = y;
      return 0;
    }

    """
  expect sigstep("compile a.sig", equations) == CommandResult { stdout }
}

test "a mode or a kind of mode that meets a name in C's headers gets a number" with scenarios {
  (modes, declaration) = each(
    ("Fase = R | S | T", "typedef enum \{ double_r, double_s, double_t_2 } double_fase;"),
    ("T = cold | hot", "typedef enum \{ double_cold, double_hot } double_t_2;"),
  )
  c = sigstep("compile a.sig", double_with(modes))
  expect c.exit_code == 0 and c.stdout.lines()[6] == declaration
}

test "inputs that C would spell alike are refused, but only by `compile`" with scenarios {
  equations = "block ctl(ω: real, v: real) -> (ratio: real) \{ ratio = 40 * ω / v }"
  stderr = """
    a.sig:1:20: the input `ω` and the input `v` would both be `v` in the C
      {equations}
                         ^
    a.sig:1: note: this is the other one

    """
  expect sigstep("compile a.sig", equations) == CommandResult { exit_code: 1, stderr }
  expect sigstep("run a.sig -", equations, input: "v,ω\n16,1.5\n8,0.5\n")
    == CommandResult { stdout: "ratio\n3.75\n2.5\n" }
  expect sigstep("check a.sig", equations).exit_code == 0
}

test "a clash in the C is reported at the later declaration" with scenarios {
  (equations, message) = each(
    (
      "block b(x: real) -> (power: real,\n  Power: real) \{ power = x; Power = 1000 * x }",
      "2:3: the output `power` and the output `Power` would both be `power`",
    ),
    (
      """
        modes Estado = Parado | marcha
        modes Freno = parado | suelto
        block b(e: Estado) -> (f: Freno) \{ f = if e is Parado then parado else suelto }
        """,
      "2:15: the mode `Parado` and the mode `parado` would both be `b_parado`",
    ),
    (
      "block b(x: real) -> (report: real?, has_report: bool) \{ report = x; has_report = x > 0 }",
      "1:37: the flag of the output `report` and the output `has_report` would both be `has_report`",
    ),
    (
      "block b(x: real) -> (has_y: bool, y: real?) \{ y = x; has_y = x > 0 }",
      "1:35: the output `has_y` and the flag of the output `y` would both be `has_y`",
    ),
    (
      "block b(long: int, long_2: int) -> (y: int) \{ y = long - long_2 }",
      "1:20: the input `long` and the input `long_2` would both be `long_2`",
    ),
    (
      "block b(long_2: int, long: int) -> (y: int) \{ y = long - long_2 }",
      "1:22: the input `long_2` and the input `long` would both be `long_2`",
    ),
  )
  expect mistake_from("compile a.sig", equations) == "a.sig:{message} in the C"
}

test "a mode that's numbered past a name in C's headers can clash with another" with scenarios {
  expect mistake_from("compile a.sig", double_with("Fase = T | T_2"))
    == "a.sig:1:18: the mode `T` and the mode `T_2` would both be `double_t_2` in the C"
}

test "only the controller's own header has to suit the C" with scenarios {
  equations = """
    block inner(T: int, t: int) -> (Y: int, y: int) \{ Y = T; y = t }
    block outer(x: int) -> (z: int) \{ Z, X = inner(x, 1); z = Z + X }
    """
  expect sigstep("compile a.sig", equations).exit_code == 0
  expect sigstep("compile a.sig --block inner", equations).exit_code == 1
}
