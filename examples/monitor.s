; A bridge-strain monitor. It samples the gauge a window at a time, and keeps running totals.
; On steady power it runs just over fifty million instructions.

windows = 58000
window_size = 64
at_rest = 2048            ; what the gauge reads with no load
overload = 900

; Memory
windows_done = 0
strain_total = 1          ; the sum of each window's mean
energy_low = 2            ; the sum of squared strains, in 64 bits
energy_high = 3
peak = 4
overloads = 5             ; how many windows peaked above `overload`
histogram = 6             ; 8 words: windows by their peak, in steps of 256
buffer = 64

; r1 is the number of the next reading.
window: mov r2, 0
sample: sense r3, r1
        sub r3, r3, at_rest
        store r3, [r2 + buffer]
        add r1, r1, 1
        add r2, r2, 1
        blt r2, window_size, sample

        mov r2, 0
        mov r4, 0                 ; sum
        mov r5, 0                 ; sum of squares
        mov r6, 0                 ; peak
sum:    load r3, [r2 + buffer]
        add r4, r4, r3
        bge r6, r3, square
        mov r6, r3
square: mul r3, r3, r3
        add r5, r5, r3
        add r2, r2, 1
        blt r2, window_size, sum

        ; Loading every total before storing any lets one checkpoint serve them all.
        shr r2, r6, 8
        load r3, [r2 + histogram]
        load r7, [windows_done]
        load r8, [strain_total]
        load r9, [energy_low]
        load r10, [energy_high]
        load r11, [peak]
        load r12, [overloads]
        add r3, r3, 1
        add r7, r7, 1
        div r4, r4, window_size
        add r8, r8, r4
        add r9, r9, r5
        bgeu r9, r5, no_carry
        add r10, r10, 1
no_carry:
        bge r11, r6, no_record
        mov r11, r6
no_record:
        blt r6, overload + 1, save
        add r12, r12, 1
save:   store r3, [r2 + histogram]
        store r7, [windows_done]
        store r8, [strain_total]
        store r9, [energy_low]
        store r10, [energy_high]
        store r11, [peak]
        store r12, [overloads]
        blt r7, windows, window
        halt
