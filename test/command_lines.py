#!/usr/bin/env python3
"""Runs the programs that come with the package, with arguments that they take and with others."""

import functools
import os
import pathlib
import re
import subprocess
import tempfile
import unittest

SCRATCH = tempfile.TemporaryDirectory()
REPORT = "bench/report.stet"
F = "plain:places:2:14"


@functools.cache
def built(source):
    program = os.path.join(SCRATCH.name, source.replace("/", "-").removesuffix(".stet"))
    subprocess.run(["stet", "build", source, "-o", program], check=True)
    return program


def run(source, *arguments):
    command = [built(source) if source.endswith(".stet") else source, *arguments]
    return subprocess.run(command, stdin=subprocess.DEVNULL, capture_output=True)


def programs():
    """Finds them, so that one that's added later is tried too. This script leaves itself out."""
    for path in sorted(pathlib.Path().glob("**/*.stet")):
        if path.parts[0] != "tmp" and re.search(rb"^(pub )?fn main\(", path.read_bytes(), re.M):
            yield str(path)
    for path in sorted(pathlib.Path("test").iterdir()):
        if path.is_file() and path.read_bytes().startswith(b"#!") and not path.samefile(__file__):
            yield str(path)


class CommandLines(unittest.TestCase):
    def expect_refusal(self, source, arguments, error):
        with self.subTest(source=source, arguments=arguments):
            outcome = run(source, *arguments)
            self.assertNotEqual(outcome.returncode, 0)
            self.assertEqual(len(outcome.stdout), 0)
            self.assertIn(error, outcome.stderr.decode())

    def test_every_program_refuses_an_argument_that_it_does_not_know(self):
        sources = list(programs())
        self.assertIn(REPORT, sources)
        for source in sources:
            for argument in ["--unheard-of", "unheard_of"]:
                self.expect_refusal(source, [argument], argument)

    def test_the_report_quotes_the_first_argument_that_it_cannot_read(self):
        misspelled, no_digits = "plian:places:9:0", "plain:significant:0:0"
        self.expect_refusal(REPORT, ["-print", *[F] * 10], "-print")
        self.expect_refusal(REPORT, [*[F] * 10, misspelled], misspelled)
        self.expect_refusal(REPORT, [*[F] * 9, misspelled], misspelled)
        self.expect_refusal(REPORT, ["--print", no_digits, "plain:places:2", *[F] * 10], no_digits)

    def test_the_report_refuses_nine_formats_or_eleven(self):
        self.expect_refusal(REPORT, [F] * 9, "error: BadFormats\n")
        self.expect_refusal(REPORT, [F] * 11, "error: BadFormats\n")

    def test_the_report_is_printed_in_full(self):
        for formats, size in [([F] * 10, 290_245_022), ([], 172_417_831)]:
            outcome = run(REPORT, *formats, "--print")
            self.assertEqual(outcome.returncode, 0)
            self.assertEqual((outcome.stdout.count(b"\n"), len(outcome.stdout)), (1_000_000, size))

    def test_the_driver_refuses_a_file_that_it_would_not_read(self):
        self.expect_refusal("support/driver.stet", ["cases.txt"], "cases.txt")

    def test_the_comparison_with_python_takes_one_count_and_no_more(self):
        self.expect_refusal("test/against_python.py", ["-5"], "-5")
        self.expect_refusal("test/against_python.py", ["1", "654321"], "654321")


with SCRATCH:
    unittest.main()
