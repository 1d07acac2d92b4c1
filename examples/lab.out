In doubt: 2 of 4 measurements

Failures:
  2026-04-06  C6  MASTER failed and was adjusted against NPL (in doubt from 2026-02-02 to 2026-04-06)

CALIPER, 2 measurements:
  2026-03-16  M2  shaft lot 88
  2026-04-09  M3  shaft lot 89
  Chain:
    2026-03-09  C5  CALIPER was calibrated against BLOCKS (in doubt from 2026-03-09 to 2026-04-13)
    2026-03-02  C4  BLOCKS was calibrated against MASTER (in doubt from 2026-03-02 to 2026-04-08)
    2026-04-06  C6  MASTER failed and was adjusted against NPL (in doubt from 2026-02-02 to 2026-04-06)

No calibration is on record for these, so nothing is traced above them:
  NPL
