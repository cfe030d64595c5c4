# Interoperability test relay

A relay for a multi-vendor test event, as SPEC.md describes.
