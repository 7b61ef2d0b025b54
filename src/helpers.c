static int PREFIX_fail(int line, int *fault) {
  if (*fault == 0) *fault = line;
  return 0;
}

static double PREFIX_finite(double x, int line, int *fault) {
  return isfinite(x) ? x : PREFIX_fail(line, fault);
}

static int PREFIX_known_mode(int mode, int count, int line, int *fault) {
  return 0 <= mode && mode < count ? mode : PREFIX_fail(line, fault);
}

static int64_t PREFIX_add(int64_t a, int64_t b, int line, int *fault) {
  bool fits = b > 0 ? a <= INT64_MAX - b : a >= INT64_MIN - b;
  return fits ? a + b : PREFIX_fail(line, fault);
}

static int64_t PREFIX_subtract(int64_t a, int64_t b, int line, int *fault) {
  bool fits = b > 0 ? a >= INT64_MIN + b : a <= INT64_MAX + b;
  return fits ? a - b : PREFIX_fail(line, fault);
}

static int64_t PREFIX_multiply(int64_t a, int64_t b, int line, int *fault) {
  if (a == 0 || b == 0) return 0;
  bool fits = a > 0 ? (b > 0 ? a <= INT64_MAX / b : b >= INT64_MIN / a)
                    : (b > 0 ? a >= INT64_MIN / b : a >= INT64_MAX / b);
  return fits ? a * b : PREFIX_fail(line, fault);
}

static int64_t PREFIX_quotient(int64_t a, int64_t b, int line, int *fault) {
  if (b == 0 || (a == INT64_MIN && b == -1)) return PREFIX_fail(line, fault);
  return a / b - (a % b != 0 && (a < 0) != (b < 0));
}

static int64_t PREFIX_remainder(int64_t a, int64_t b, int line, int *fault) {
  if (b == 0) return PREFIX_fail(line, fault);
  int64_t rest = b == -1 ? 0 : a % b;
  return rest != 0 && (rest < 0) != (b < 0) ? rest + b : rest;
}

static int64_t PREFIX_negate(int64_t a, int line, int *fault) {
  return a != INT64_MIN ? -a : PREFIX_fail(line, fault);
}

static int64_t PREFIX_absolute(int64_t a, int line, int *fault) {
  return a == INT64_MIN ? PREFIX_fail(line, fault) : a < 0 ? -a : a;
}

static int64_t PREFIX_floor(double x, int line, int *fault) {
  return -0x1p63 <= x && x < 0x1p63 ? (int64_t)floor(x) : PREFIX_fail(line, fault);
}

static int64_t PREFIX_minimum(int64_t a, int64_t b) { return a < b ? a : b; }

static int64_t PREFIX_maximum(int64_t a, int64_t b) { return a > b ? a : b; }
