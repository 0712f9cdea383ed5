#!/usr/bin/env python3
"""Plays the built game in Chromium with each button of the mouse.

A page test can only hold the main one. The cases are in mouse_cases.js.
"""
import sys

import chromium

sys.exit(chromium.run("mouse_cases.js"))
