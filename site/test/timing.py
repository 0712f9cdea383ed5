#!/usr/bin/env python3
"""Plays the built game in Chromium, and checks when it runs and how fast.

A page test can't blur its window, or give a frame an exact length. This can. The cases are in
timing_cases.js.
"""
import sys

import chromium

sys.exit(chromium.run("timing_cases.js"))
