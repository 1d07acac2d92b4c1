id,date,kind,instrument,standard,result,note
C1,2026-01-05,calibration,MASTER,NPL,pass,
C2,2026-01-12,calibration,BLOCKS,MASTER,pass,
C3,2026-01-19,calibration,CALIPER,BLOCKS,pass,
K1,2026-02-02,check,MASTER,NPL,pass,
M1,2026-02-10,measurement,CALIPER,,,shaft lot 87
C4,2026-03-02,calibration,BLOCKS,MASTER,pass,
C5,2026-03-09,calibration,CALIPER,BLOCKS,pass,
M2,2026-03-16,measurement,CALIPER,,,shaft lot 88
C6,2026-04-06,calibration,MASTER,NPL,adjusted,found 4 um long
C7,2026-04-08,calibration,BLOCKS,MASTER,pass,
M3,2026-04-09,measurement,CALIPER,,,shaft lot 89
C8,2026-04-13,calibration,CALIPER,BLOCKS,pass,
M4,2026-04-20,measurement,CALIPER,,,shaft lot 90
