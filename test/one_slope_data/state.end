
3235295185 8649 18 2 4889
