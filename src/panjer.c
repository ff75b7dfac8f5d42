// The C side of panjer.stet.
//
// For floods that arrive independently, the probability g(k) of an annual total of k cells is
//
//   g(0) = exp(-(the sum of the rates))
//   g(k) = (the sum over the floods of jump * rate * g(k - jump)) / k
//
// Nothing in the second line is negative, so if every operation rounds the same way, the answer is
// on that side of the exact one however many operations there are. -frounding-math tells the
// compiler that the rounding mode changes, and -fno-builtin makes it call the C library's own exp
// and fma, in the order written.
//
// cc: -frounding-math -fno-builtin -lm
#include <fenv.h>
#include <math.h>
#include <stdlib.h>
#include "stet.h"

// g(0) underflows beyond about 745 floods a year. So the recursion starts from 1 instead, and its
// values are scaled down whenever one passes 2^256. exp undoes both at the end.
enum { scale_bits = 256 };
static const double large = 0x1p256, tiny = 0x1p-700;

static const double certain = 1e18;

static void set_rounding(int mode) {
  if (fesetround(mode) != 0) abort();
}

static void round_toward(Side side) { set_rounding(side == Side_above ? FE_UPWARD : FE_DOWNWARD); }

// Moves a negligible value to 0 or to `tiny`, since arithmetic on subnormal numbers is very slow.
static double flush(double value, Side side) {
  if (value == 0 || value >= tiny) return value;
  return side == Side_above ? tiny : 0;
}

// Fills `scaled` with g(k) / (g(0) * 2^n), and returns n.
static int64_t recurse(ArrivalList arrivals, double *scaled, int64_t cells, Side side) {
  double *weights = stet_allocate(arrivals.size * sizeof *weights);
  for (size_t i = 0; i < arrivals.size; i++) {
    weights[i] = (double)arrivals.data[i].jump * arrivals.data[i].rate;
  }

  int64_t halvings = 0, first_live = 0;
  size_t in_reach = 0;
  scaled[0] = 1;
  for (int64_t k = 1; k < cells; k++) {
    while (in_reach < arrivals.size && arrivals.data[in_reach].jump <= k) in_reach++;

    double sum = 0;
    for (size_t i = 0; i < in_reach; i++) {
      sum = fma(weights[i], scaled[k - arrivals.data[i].jump], sum);
    }
    scaled[k] = flush(sum / (double)k, side);

    if (scaled[k] > large) {
      // Scaling wouldn't change a value that has been flushed.
      while (scaled[first_live] <= tiny) first_live++;
      for (int64_t i = first_live; i <= k; i++) scaled[i] = flush(scaled[i] / large, side);
      halvings += scale_bits;
    }
  }

  return halvings;
}

// The GNU C library's exp is within one unit in the last place when it rounds to nearest. So this
// calls it in that mode, and steps two units toward `side`.
static double exp_toward(double exponent, Side side) {
  if (exponent == 0) return 1;

  double toward = side == Side_above ? INFINITY : 0;
  set_rounding(FE_TONEAREST);
  double power = exp(exponent);
  round_toward(side);
  return nextafter(nextafter(power, toward), toward);
}

// Returns g(0) * 2^halvings.
static double scale(ArrivalList arrivals, int64_t halvings, Side side) {
  double exponent = 0;
  for (size_t i = 0; i < arrivals.size; i++) exponent -= arrivals.data[i].rate;

  // ln 2 lies between these two neighboring doubles.
  double ln2 = side == Side_above ? 0x1.62e42fefa39f0p-1 : 0x1.62e42fefa39efp-1;
  return exp_toward(fma((double)halvings, ln2, exponent), side);
}

// This isn't inlined, so that none of its arithmetic can be moved to where the mode isn't set.
__attribute__((noinline)) static void fill_masses(ArrivalList arrivals, IntList masses, Side side) {
  double *scaled = stet_allocate(masses.size * sizeof *scaled);
  int64_t halvings = recurse(arrivals, scaled, (int64_t)masses.size, side);
  double factor = scale(arrivals, halvings, side);

  for (size_t k = 0; k < masses.size; k++) {
    double probability = scaled[k] * factor;
    if (!isfinite(probability)) abort();
    if (side == Side_above && probability > 1) probability = 1;  // 1 is an upper bound too.
    masses.data[k] = llrint(probability * certain);  // llrint follows the rounding mode.
  }
}

static IntList panjer_annual_totals(ArrivalList arrivals, int64_t cells, Side side) {
  IntList masses = {stet_allocate((size_t)cells * sizeof *masses.data), (size_t)cells};
  int mode = fegetround();
  round_toward(side);
  fill_masses(arrivals, masses, side);
  set_rounding(mode);
  return masses;
}
