#!/bin/sh
# Runs the demo on the real disk.
set -e
stet build demo/main.stet -o tmp/demo
tmp/demo > tmp/demo.out
diff - tmp/demo.out <<'END'
7:00 nothing is due
9:00 to +2348030000004, attempt 1: Musa, your visit is at 1pm
9:00 to +2348030000002, attempt 1: Rice is ₦5,000 off today
9:00 to +2348030000003, attempt 1: Ngozi, your visit is at 2pm
the sender stops, with one message unanswered
uncertain: +2348030000002
the sale is cancelled
12:00 to +2348030000003, attempt 2: Ngozi, your visit is at 2pm
END
