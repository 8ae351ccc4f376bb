# Reviews

## 2027-01-07, of b4b29e7
No bug found.

### For the owner to decide
Each of these is deliberate and in README.md or NOTES.md, but could mislead or hold up a student.

1. **The list of tasks over the limit mixes warm-up waits with kept ones, and doesn't mark which is
   which.** The ticket leaves every early wait out of the statistics, while SPEC.md has a run print
   any task that waited too long. This is the open question in NOTES.md.
   - `--cores 1 --ticks 40 --limit 5 --warm-up 10 9:2:8 7:2:8 5:2:8 3:2:8`, the ticket's workload,
     gives priority 3 a longest wait of 0, and then lists its only task with a longest of 6. That
     task doesn't starve, and the 6 is the opening rush that the student asked to leave out.
   - `--cores 1 --ticks 1000 --warm-up 10 9:900:1000 5:1:0 5:12:0` lists task 1 with a longest of 12,
     and task 2 with 901. Task 2 seems far worse off, but both first waited about 900 ticks, and
     since then only task 1 has been over the limit.
2. **A race at tick 0 can go the same way every time.** README.md's
   `--cores 2 --ticks 100 1:100:0 255:100:0 1:100:0 255:100:0` ran priority 1 and starved a task of
   255 in 200 runs out of 200, on four CPUs. Racing is the default, and the report gives no sign that
   the pick came before the post, so a student who repeats the run may take it for a broken queue.
3. **The longest race takes minutes, and prints nothing meanwhile.** `--cores 256 --ticks 39062` took
   180 s, and 3 s with `--in-turns`.

### What was tried
- 6000 generated runs, in turns or racing on one core, matched a separately written simulation byte
  for byte. They mixed `--slice`, `--preempt`, `--limit` and `--warm-up`, with tied priorities, those
  at the edges of the bitmap's groups, sleeps of 0, and runs and sleeps of 2^56.
- 1500 generated races on 2 to 20 real threads passed the checks of test/real_threads.py, and no core
  idled through a tick that a task waited through.
- All 24 given cases, and README.md's examples.
- About 55 odd command lines: each end of the options' ranges, malformed tasks, repeated options, and
  bytes that aren't UTF-8. Each refusal was one line, with exit code 2.
- A closed or full standard output, a reader that goes away, and too few open files.
- Ten large runs, up to both limits. Apart from the race above, the slowest took 17 s, and the most
  memory was 4.7 GB, as README.md says.

## 2027-01-07, of e83f07f
No bug found. The code is the same as in the review above, so this one looked where that one didn't.

### For the owner to decide
The three points above still stand, and there's one more.

4. **Under a cap on address space, a small race of many cores runs "out of memory".** `--cores 256`
   uses 25 MiB, but exits 102 with no report under a `ulimit -v` of 2, 8, 16 or even 32 GiB. Under
   2 GiB, 64 cores can race and 128 can't, while 256 work with `--in-turns`. NOTES.md gives that exit
   code, but README.md warns only of `ulimit -n`, so a student on a capped course server wouldn't know
   what to change.

### What was tried
- 3000 generated races on 2 to 5 real threads, with all the options, on one, two and four CPUs, in
  both the debug and the release build. For each, a separate search found an order of the cores'
  posts and picks that gives just the picks reported, so priority and FIFO order hold within a tick
  too. Every figure matched a plain count. 2040 of the races differed from the run in turns.
- Races of ten million core-ticks on 2, 4 and 5 cores, each stopped and resumed 20 times, and a
  million tasks with `--slice` and `--preempt` on 1, 4 and 256 cores. None hung, each task's times
  added up, and the most memory was 4.8 GB.
- Eight races at once, and races beside busy loops. They slowed, but all ended within seconds.
- SIGINT, SIGTERM and SIGHUP during a run, and the first two during a blocked write. Each ended the
  program at once, and never with exit code 0.
- A terminal, a slow non-blocking pipe and a pause in mid-write all got the whole report. A limit on
  the file's size gave exit code 1. A small stack, and closed input and error streams, did no harm.
- Random tasks: a million were spread evenly over the ranges in NOTES.md, 500 seeds gave 500
  workloads, and other options didn't change them. Typing them back in gave the same report in turns.
- About 65 more command lines, such as `--preempt=false`, `4e1`, `010:01:00`, `--`, extreme seeds and
  line breaks in arguments, and 120000 tasks given by hand. None was misread.
- Two million picks took under a second at priority 0 or 255, with one task or 100000.
