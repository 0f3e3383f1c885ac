# Particles
Particle effects on a budget, as a library for a C++ engine. SPEC.md says what it's for.
