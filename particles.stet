// Particle effects on a budget, for a C++ engine.

import ./src/schedule
