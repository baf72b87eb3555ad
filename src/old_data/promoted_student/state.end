
3311289147 15499 43 2 4985
