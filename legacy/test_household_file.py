import unittest
from datetime import date
from pathlib import Path

from household_file import FormatError, Household, Member, read, write
from invented_families import HOUSEHOLDS

SAMPLE = write(HOUSEHOLDS)


class HouseholdFileTest(unittest.TestCase):
    def test_columns(self):
        member = Member("P1", "Quiñal", "Ramón", "M", date(1975, 8, 3), "PA")
        self.assertEqual(write([Household("C1", [member])]).split(b"\r\n"), [
            b"HC1        01".ljust(80),
            b"P01P1        Qui\xf1al                    Ram\xf3n                     M19750803PA0000",
            b"T0000001000000001".ljust(80),
            b"",
        ])

    def test_what_is_written_reads_back(self):
        self.assertEqual(read(SAMPLE), HOUSEHOLDS)
        self.assertEqual(read(write([])), [])

    def test_the_example_is_the_writers(self):
        example = Path(__file__).parent.parent / "examples" / "households.dat"
        self.assertEqual(example.read_bytes(), SAMPLE)

    def test_mistakes_are_refused_with_their_line(self):
        for old, new, message in [
            (b"Yusuf ", b"Yusuf", "line 2: the line has 79 columns, not 80"),
            (b"HC200", b"HC100", "line 7: C100 appears twice"),
            (b"P01P201", b"P01P101", "line 8: P101 appears twice"),
            (b"P02P102", b"P03P102", "line 3: expected line number 02"),
            (b"20160229", b"20150229", "line 5: the birth date isn't a date"),
            (b"SP0000", b"PA0000", "line 3: PA belongs on line 01, and only there"),
            (b"PR0000", b"SP0000", "line 1: the household has more than one spouse"),
            (b"PA0500", b"PA0300", "line 2: line 03 can't be the mother"),
            (b"PA0500", b"PA0600", "line 2: line 06 can't be the mother"),
            (b"PA0500", b"PA0501", "line 2: line 01 can't be the father"),
            (b"T0000004", b"T0000005", "line 17: the trailer's totals are wrong"),
        ]:
            with self.subTest(message), self.assertRaises(FormatError) as caught:
                read(SAMPLE.replace(old, new))
            self.assertEqual(str(caught.exception), message)

    def test_a_file_that_is_cut_short_is_refused(self):
        for size in range(len(SAMPLE)):
            self.assertRaises(FormatError, read, SAMPLE[:size])

    def test_the_reader_accepts_only_what_the_writer_writes(self):
        for at in range(len(SAMPLE)):
            for byte in b" 0A\n\x85\xa0":
                damaged = SAMPLE[:at] + bytes([byte]) + SAMPLE[at + 1:]
                try:
                    households = read(damaged)
                except FormatError:
                    continue
                self.assertEqual(write(households), damaged)


if __name__ == "__main__":
    unittest.main()
