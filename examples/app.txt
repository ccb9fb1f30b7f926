Ẹ káàbọ̀! Ṣé àlàáfíà ni?
Ẹ jọ̀wọ́, tẹ bọ́tìnnì yìí.
Nnọọ! Kedụ ka ị mere?
Ị́ ṅụọla mmiri?
