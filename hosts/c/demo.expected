
After a search, at 44 columns:
* |$ make docs                                 |
  |error: can't open 日本語の説明書.txt        |
  |make: stopped                               |
* |$ ls                                        |
  |Makefile  README.md  src                    |
The selection copies "open 日本語の説明書".

At 21 columns:
* |$ make docs          |
  |error: can't open 日 \
  |本語の説明書.txt     |
  |make: stopped        |
* |$ ls                 |
The selection copies "open 日本語の説明書".

At 30 columns, after more output has filled the history:
* |$ make docs                   |
  |error: can't open 日本語の説明\
  |書.txt                        |
  |make: stopped                 |
* |$ ls                          |
The selection copies "open 日本語の説明書".
The first prompt is gone.
The second prompt is in line 2.

At 12 columns, after a search for marks and a joined emoji:
* |$ cat hello.\
  |txt         |
  |สวัสดีครับ from\
  | the café,  \
  |👩‍💻!         |
The selection copies "ครับ from the café, 👩‍💻".

After printing something private, and searching for it:
* |$ cat password.txt            |
  |hunter2                       |
* |$ seq 3                       |
  |1                             |
  |2                             |
The selection copies "hunter2".
Clearing the scrollback removes 5 rows.

After clearing, and searching again:
* |$ seq 3                       |
  |1                             |
  |2                             |
  |3                             |
* |$                             |
The selection copies "".
The top prompt is in line 15.

After dragging from a command to the start of the next line:
* |$ seq 3                       |↵
  |1                             |
  |2                             |
  |3                             |
* |$                             |
The selection copies "seq 3
".
