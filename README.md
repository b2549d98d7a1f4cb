# store-extract

Extracts chosen stores from a pipe-delimited sales register.
