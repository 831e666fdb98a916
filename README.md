# Analyzer trace uploads

An HTTP service that certifies a calibration gas mix from its analyzer trace. SPEC.md describes it.
