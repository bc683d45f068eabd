
2399131806 10911 16 2 5188
