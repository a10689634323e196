# Adaptive placement test

An HTTP service that places a language school's newcomers in classes. SPEC.md describes it.
