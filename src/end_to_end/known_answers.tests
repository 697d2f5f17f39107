// Whole answers, byte for byte. A comic is too long to write out, so it's known by its SHA-256. If
// you change the pictures on purpose, look at the new comics, and then replace these digests.
import codec
import sha256
import server/scenarios { read_file }
import ../main { printed_by, story, with_tool }

fn saved_digest() -> Text? {
  read_file("comic.svg").map(comic => codec.hex(sha256.sha256(comic)))
}

test "the default match has its known story and comic" with scenarios {
  with_tool(() => {
    expect story("watch") == """
        a b c d e
      1 # . . . #
      2 P . o . .
      3 . . . . .
      4 # M . . #
      Dust: Pip 4, Mo 4
      Forecast: S3 S3 S3 W2 S2 E3 W2 N3 W3 E3 W3 E3 W3 W2

       1. Pip parks, and a lump falls on a3.
       2. Mo drives 1 north.
       3. Pip parks, and a lump lands on Mo!
       4. Mo parks, and a lump lands on Pip!
       5. Pip parks, and a lump lands on Mo!
       6. Mo parks, and a lump falls on e3.
       7. Pip drives 1 south, and kicks up 1 lump.
       8. Mo parks, and a lump falls on b1.
       9. Pip parks. The lump bounces straight back.
      10. Mo parks, and a lump falls on e3.
      11. Pip parks. The lump bounces straight back.
      12. Mo parks, and a lump falls on e3.
      13. Pip drives 1 north.
      14. Mo parks, and a lump lands on Pip!
      Mo is spotless, and calls home!
      Moves: park n1 park park park park s1 park park park park park n1 park
      Pip threw it away on turn 1, by parking.
      The escape was driving 1 east, which keeps a draw.
      Best play: e1 e2 park park park w1 s1 park e3 n1 park park park park

      """
    expect saved_digest() == "353979b4f228bd179b13f2fb135ee24a6c07da0c01950f42b4b96ad0eb5319a6"
  })
}

test "a draw between perfect rovers has its known story and comic" with scenarios {
  with_tool(() => {
    expect story("watch --seed 7 --crater kidney --pip perfect --mo perfect") == """
        a b c d e
      1 . M # . .
      2 . . . . .
      3 . . o . .
      4 # . . P #
      Dust: Pip 4, Mo 4
      Forecast: S2 W2 W3 E2 W3 E2 S3 E2 W3 W3 W3 W2 S2 E3

       1. Pip drives 2 north.
       2. Mo drives 1 south.
       3. Pip parks, and a lump lands on Mo!
       4. Mo parks, and a lump lands on Pip!
       5. Pip parks, and a lump lands on Mo!
       6. Mo parks, and a lump lands on Pip!
       7. Pip drives 1 east.
       8. Mo parks, and a lump falls on d2.
       9. Pip parks, and a lump lands on Mo!
      10. Mo parks, and a lump falls on a2.
      11. Pip parks, and a lump lands on Mo!
      12. Mo parks, and a lump falls on a2.
      13. Pip parks, and a lump falls on e3.
      14. Mo parks, and a lump lands on Pip!
      The sun sets on two dusty rovers. It's a draw.
      Moves: n2 s1 park park park park e1 park park park park park park park

      """
    expect saved_digest() == "721006d11619047bed849c154991a549ae2d68ac7dcf4f697e0355fe3a8e0e0f"
  })
}

test "a win on the last turn has its known story and comic" with scenarios {
  with_tool(() => {
    expect story("play --seed 1 park park e1 w3 park e2 w1 park park park park park e1 park") == """
        a b c d e
      1 . P . # #
      2 . o . # #
      3 . . . M .
      4 . . . o .
      Dust: Pip 4, Mo 4
      Forecast: S2 W3 N3 N2 N2 N2 E3 E2 N3 N2 E3 E3 E3 N3

       1. Pip parks. The lump bounces straight back.
       2. Mo parks, and a lump falls on a3.
       3. Pip drives 1 east.
       4. Mo drives 3 west, and kicks up 1 lump.
       5. Pip parks. The lump bounces straight back.
       6. Mo drives 2 east.
       7. Pip drives 1 west.
       8. Mo parks, and a lump falls on e3.
       9. Pip parks, but a rock keeps the wind off.
      10. Mo parks, and a lump falls on c1.
      11. Pip parks, and a lump falls on c1.
      12. Mo parks, and a lump falls on e3.
      13. Pip drives 1 east, and kicks up 2 lumps.
      14. Mo parks, and a lump lands on Pip!
      Mo is spotless, and calls home!
      Moves: park park e1 w3 park e2 w1 park park park park park e1 park
      Pip threw it away on turn 9, by parking.
      The escape was driving 1 west, which keeps a draw.
      Best play: w1 park s2 park park park

      """
    expect saved_digest() == "4686abae5fff14daaccee48a47b3767894e75ac9f128c57e479eed354818eee7"
  })
}

test "solve shows a finished match's board, blunder and escape" with scenarios {
  with_tool(() => {
    expect printed_by("solve --seed 1 e1 park s2 e1 park s1 park park park park park") == """
        a b c d e
      1 . . 2 # #
      2 . o . # #
      3 1 . P . 3
      4 . . . o M
      Dust: Pip 0, Mo 2

      Pip is spotless, and calls home!
      Mo threw it away on turn 2, by parking.
      The escape was driving 1 west, which keeps a forced win for Mo.
      Best play: w1 w1 park park park park park e1 park

      """
  })
}

test "solve offers a buried rover nothing but parking" with scenarios {
  with_tool(() => {
    expect printed_by("solve --seed 2 e1 park w1 park") == """
        a b c d e
      1 # M . . #
      2 P . o . .
      3 . . . . .
      4 # . . . #
      Dust: Pip 6, Mo 2
      Forecast: W3 W2 S3 N2 W3 E2 E2 N2 W2 W3

      It's Pip's turn. With best play it's a forced win for Mo.
        park  a forced win for Mo

      """
  })
}
