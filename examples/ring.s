; A monitor that keeps its state in memory, so that it takes a checkpoint every six instructions.
; It has a ring of the latest readings, their total, and a histogram of every reading.
readings = 20000000
at_rest = 2048

; Memory
count = 0
total = 1
head = 2
histogram = 16  ; 16 words
ring = 64       ; 64 words

next:   load r1, [count]
        sense r2, r1
        sub r3, r2, at_rest
        load r4, [head]
        and r4, r4, 63
        load r5, [r4 + ring]
        store r3, [r4 + ring]
        add r4, r4, 1
        and r4, r4, 63
        store r4, [head]

        load r6, [total]
        add r6, r6, r3
        sub r6, r6, r5
        store r6, [total]

        shr r7, r2, 8
        and r7, r7, 15
        load r8, [r7 + histogram]
        add r8, r8, 1
        store r8, [r7 + histogram]

        load r1, [count]
        add r1, r1, 1
        store r1, [count]
        add r9, r9, 1
        blt r9, readings, next
        halt
