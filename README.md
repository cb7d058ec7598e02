# tempering

A replica exchange runner for platinum alloys, as SPEC.md describes.
