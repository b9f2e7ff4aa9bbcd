checksum 1268492470063750606, work 36453960
Report { phase: idle, free_pages: 2421, tables_held: 1338, live_words: 10994047, refusals: 0, totals: Totals { cycles: 9, repairs: 4125167, forwarded_by_loads: 695762, forwarded_by_marking: 473716, moved_by_loads: 194186, moved_by_steps: 1040395, pages_freed: 16834 } }
