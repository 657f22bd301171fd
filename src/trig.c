// The C side of trig.stet. sincos is a GNU extension.
// cc: -D_GNU_SOURCE -lm
#include <math.h>
#include "stet.h"

static SinCos trig_sincos(double radians) {
  SinCos result;
  sincos(radians, &result.sin, &result.cos);
  return result;
}
