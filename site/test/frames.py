#!/usr/bin/env python3
"""Plays the built game in Chromium, and checks what each frame shows.

A page test finishes every CSS transition before it measures anything, so it can't see a drawing
that trails behind its markup. This can. The cases are in frames_cases.js.
"""
import sys

import chromium

sys.exit(chromium.run("frames_metal.js", "frames_cases.js"))
