#!/usr/bin/env python3
"""Plays the built game in Chromium with forced colors on, and checks what can be seen.

A page test can't force colors, or read the screen's pixels. This can. The cases are in
contrast_cases.js.
"""
import sys

import chromium

sys.exit(chromium.run("contrast_cases.js"))
