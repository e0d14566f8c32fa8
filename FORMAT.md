# The format of a saved region
This describes version 1 fully, so that a region can be read without the package. The bytes are the
same on every machine. Later versions of the package have to go on opening them.

## The envelope
Every version of the format has this envelope. Its numbers are unsigned, with the lowest byte first.

| Offset | Bytes | What |
|-:|-:|-|
| 0 | 8 | `TRAPBITS`, in ASCII |
| 8 | 4 | The version, which is 1 |
| 12 | 8 | The size of the whole, in bytes, including the envelope |
| 20 | size − 24 | The contents |
| size − 4 | 4 | The CRC-32 of all the bytes before it |

The CRC-32 is that of zip, gzip and PNG. Its polynomial is 0xEDB88320, lowest bit first, and it
starts from all ones and is inverted at the end. For the ASCII text `123456789` it's 0xCBF43926.

Check these in order:
1. Bytes that don't start with `TRAPBITS` aren't a saved region.
2. If there are fewer than 24, or the size or the checksum is wrong, they're damaged.
3. A version above 1 is a later one. Version 0 is damage.
