Title: A Walk Down Rampart
Key: Bb

[A]
|: Bb7#9  | Eb9 Eo7  | Bb6/9/F    | F-7 Bb+7    |
|  EbM7   | Ebmi(Δ7) | Dø G7(b9)  | C-9 F7sus  :|

[Tag]
|  F#7alt | N.C.     | Bbadd9     | %           |
