# The format of a saved region
This describes version 1 fully, so that a region can be read without the package. The bytes are the
same on every machine. Later versions of the package have to go on opening them.

## The envelope
Every version of the format has this envelope. Its numbers are unsigned, with the lowest byte first.

| Offset | Bytes | What |
|-:|-:|-|
| 0 | 8 | `TRAPBITS`, in ASCII |
| 8 | 4 | The version, which is 1 |
| 12 | 8 | The size of the whole, in bytes, including the envelope |
| 20 | size − 24 | The contents |
| size − 4 | 4 | The CRC-32 of all the bytes before it |

The CRC-32 is that of zip, gzip and PNG. Its polynomial is 0xEDB88320, lowest bit first, and it
starts from all ones and is inverted at the end. For the ASCII text `123456789` it's 0xCBF43926.

Check these in order:
1. Bytes that don't start with `TRAPBITS` aren't a saved region.
2. If there are fewer than 24, or the size or the checksum is wrong, they're damaged.
3. A version above 1 is a later one. Version 0 is damage.

## The contents
Each number here is an unsigned LEB128: seven bits in each byte, lowest first, with the top bit set
on all but the last byte. It takes as few bytes as it can, so 0 is `00` and 300 is `AC 02`. A code
is below 2^64 as it's written, and every other number is at most 2^56.

1. The number of traps.
2. The number of days.
3. The number of species, and then for each, in ascending order of code with no repeats:
   1. Its code c, written as 2c if c isn't negative, and as −2c − 1 if it is.
   2. The number of its runs, which is 0 if it has no sightings, and then for each run:
      1. The day on which it starts.
      2. The trap at which it starts.
      3. The number of its bytes.
      4. Those bytes.

Nothing follows the last species.

## Runs
Traps and days are numbered from 0. Trap t on day d is *cell* d × traps + t, which may need 112
bits. A run is a bitmap of cells in a row, so it carries on from one day's last trap to the next
day's first. If it starts at cell s, then bit b of its byte n is for cell s + 8n + b, where both
count from 0 and bit 0 is the lowest. A bit that's 1 is a sighting, and there are no others.

These rules leave just one way to write a species' sightings:
- A run's trap is less than the number of traps, and its sightings are all before the season's end.
- It has at least one byte. Its first bit is 1, and its last byte isn't 0.
- It never has eight bytes in a row that are 0.
- If it starts at cell s and has n bytes, the next run starts at cell s + 8n + 64 or later.

Contents that keep every rule on this page are *well formed*. Any others are damaged.

## An example
This region has 10 traps and 100 days. Code -1 has no sightings. Code 1001 is seen at trap 3 on days
63 and 64, and at trap 9 on day 99. Code 2002 is seen at trap 0 on day 0.

```
54 52 41 50 42 49 54 53   TRAPBITS
01 00 00 00               version 1
30 00 00 00 00 00 00 00   48 bytes
0A 64 03                  10 traps, 100 days, 3 species
01 00                     code -1, no runs
D2 0F 02                  code 1001, 2 runs
3F 03 02 01 04              day 63, trap 3, 2 bytes: cells 633 and 643
63 09 01 01                 day 99, trap 9, 1 byte: cell 999
A4 1F 01                  code 2002, 1 run
00 00 01 01                 day 0, trap 0, 1 byte: cell 0
60 5F 9A E8               the CRC-32
```
