#!/usr/bin/env python3
"""Plays the built game in Chromium, and checks the sound that comes out.

A page test stops at the Speaker port, so it can't hear the oscillators behind it. This can. The cases
are in listen_cases.js.
"""
import sys

import chromium

sys.exit(chromium.run("listen_ear.js", "listen_cases.js"))
