// The names that nothing may be given in the C. All of ours are put in lower case, which keeps them
// clear of the macros that aren't listed here.

// C's keywords, names that a compiler or the firmware's other headers may define, and the step
// function's own.
const keywords = """
  alignas alignof asm auto break case char complex const constexpr continue default do double else
  enum errno extern float for goto i386 if inline int linux long nullptr register restrict return
  short signed sizeof static static_assert stderr stdin stdout struct switch thread_local typedef
  typeof typeof_unqual union unix unsigned void volatile while fault in memory next out
  """

// The rest is what C99 gives to <math.h>, <stdbool.h> and <stdint.h>, in 7.12, 7.16 and 7.18.
const types_and_macros = """
  double_t float_t fpclassify isfinite isgreater isgreaterequal isinf isless islessequal
  islessgreater isnan isnormal isunordered math_errhandling signbit bool false true intmax_t
  intptr_t uintmax_t uintptr_t
  """

// Each also has a version for float, and one for long double.
const math_functions = """
  acos acosh asin asinh atan atan2 atanh cbrt ceil copysign cos cosh erf erfc exp exp2 expm1 fabs
  fdim floor fma fmax fmin fmod frexp hypot ilogb ldexp lgamma llrint llround log log10 log1p log2
  logb lrint lround modf nan nearbyint nextafter nexttoward pow remainder remquo rint round scalbln
  scalbn sin sinh sqrt tan tanh tgamma trunc
  """

// C99 lets a compiler add widths to the usual four, as those for some controllers do with int24_t.
const sized_ints = "int int_fast int_least uint uint_fast uint_least"
const widest_int = 128

pub const reserved_names: Set<Text> = list_reserved_names()

fn list_reserved_names() -> Set<Text> {
  var names = Set.of("{keywords} {types_and_macros}".words().map(it => Text(it)))
  for name in math_functions.words() { names.extend(["{name}", "{name}f", "{name}l"]) }
  for name in sized_ints.words() {
    for bits in 8..=widest_int by 8 { names.add("{name}{bits}_t") }
  }

  names
}
