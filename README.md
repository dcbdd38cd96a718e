# Stores Until the Ship

An HTTP service for an Antarctic station's stores, as SPEC.md describes.
