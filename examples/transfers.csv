from,to
BA-102,BL-21
BA-104,BL-21
BA-109,BL-21
BA-113,BL-21
BA-114,BL-21
BA-115,BL-21
BA-116,BL-21
BA-118,BL-21
BA-121,BL-21
BA-122,BL-21
BA-123,BL-21
BA-130,BL-21
BA-131,BL-21
BA-132,BL-21
BA-138,BL-21
BA-144,BL-21
BA-146,BL-21
BA-151,BL-21
BA-153,BL-21
BA-154,BL-21
BA-156,BL-21
BA-157,BL-21
BA-170,BL-21
BA-171,BL-21
BA-108,BL-22
BA-109,BL-22
BA-112,BL-22
BA-114,BL-22
BA-117,BL-22
BA-119,BL-22
BA-127,BL-22
BA-128,BL-22
BA-131,BL-22
BA-133,BL-22
BA-136,BL-22
BA-137,BL-22
BA-143,BL-22
BA-147,BL-22
BA-155,BL-22
BA-159,BL-22
BA-163,BL-22
BA-164,BL-22
BA-165,BL-22
BA-168,BL-22
BA-108,BL-23
BA-109,BL-23
BA-112,BL-23
BA-114,BL-23
BA-118,BL-23
BA-122,BL-23
BA-123,BL-23
BA-127,BL-23
BA-128,BL-23
BA-131,BL-23
BA-132,BL-23
BA-136,BL-23
BA-137,BL-23
BA-138,BL-23
BA-143,BL-23
BA-144,BL-23
BA-146,BL-23
BA-147,BL-23
BA-156,BL-23
BA-157,BL-23
BA-163,BL-23
BA-164,BL-23
BA-168,BL-23
BA-171,BL-23
BA-103,BL-24
BA-106,BL-24
BA-107,BL-24
BA-110,BL-24
BA-120,BL-24
BA-124,BL-24
BA-125,BL-24
BA-126,BL-24
BA-129,BL-24
BA-135,BL-24
BA-139,BL-24
BA-141,BL-24
BA-142,BL-24
BA-145,BL-24
BA-148,BL-24
BA-152,BL-24
BA-158,BL-24
BA-160,BL-24
BA-161,BL-24
BA-162,BL-24
BA-166,BL-24
BA-167,BL-24
BA-169,BL-24
BA-172,BL-24
BA-101,BL-25
BA-102,BL-25
BA-104,BL-25
BA-105,BL-25
BA-109,BL-25
BA-111,BL-25
BA-113,BL-25
BA-115,BL-25
BA-116,BL-25
BA-121,BL-25
BA-122,BL-25
BA-130,BL-25
BA-131,BL-25
BA-132,BL-25
BA-134,BL-25
BA-138,BL-25
BA-144,BL-25
BA-149,BL-25
BA-151,BL-25
BA-153,BL-25
BA-154,BL-25
BA-156,BL-25
BA-170,BL-25
BA-171,BL-25
BA-103,BL-26
BA-106,BL-26
BA-107,BL-26
BA-110,BL-26
BA-120,BL-26
BA-124,BL-26
BA-125,BL-26
BA-126,BL-26
BA-129,BL-26
BA-135,BL-26
BA-139,BL-26
BA-140,BL-26
BA-141,BL-26
BA-142,BL-26
BA-145,BL-26
BA-148,BL-26
BA-150,BL-26
BA-152,BL-26
BA-161,BL-26
BA-162,BL-26
BA-166,BL-26
BA-167,BL-26
BA-169,BL-26
BA-172,BL-26
BA-103,BL-27
BA-106,BL-27
BA-107,BL-27
BA-110,BL-27
BA-120,BL-27
BA-124,BL-27
BA-125,BL-27
BA-126,BL-27
BA-129,BL-27
BA-135,BL-27
BA-139,BL-27
BA-140,BL-27
BA-141,BL-27
BA-142,BL-27
BA-145,BL-27
BA-148,BL-27
BA-150,BL-27
BA-152,BL-27
BA-158,BL-27
BA-160,BL-27
BA-161,BL-27
BA-162,BL-27
BA-166,BL-27
BA-167,BL-27
BA-169,BL-27
BA-172,BL-27
BL-21,SL-301
BA-120,SL-302
BL-26,SL-302
BL-22,SL-303
BL-21,SL-304
BL-24,SL-305
BL-27,SL-305
BL-26,SL-306
BL-27,SL-306
BL-23,SL-307
BL-22,SL-308
BL-22,SL-309
BL-23,SL-309
BL-23,SL-310
BL-24,SL-311
BL-27,SL-311
BA-119,SL-312
BL-25,SL-312
BA-140,SL-313
BL-24,SL-313
BL-21,SL-314
BL-25,SL-314
SL-311,RV-401
SL-313,RV-401
SL-307,RV-402
SL-310,RV-402
SL-312,RV-403
SL-301,RV-404
SL-314,RV-404
SL-301,RV-405
SL-304,RV-405
SL-307,RV-406
SL-310,RV-406
SL-303,RV-407
SL-308,RV-407
SL-305,RV-408
SL-311,RV-408
SL-312,RV-409
SL-314,RV-409
SL-307,RV-410
SL-309,RV-410
SL-310,RV-410
SL-303,RV-411
SL-308,RV-411
SL-309,RV-411
SL-301,RV-412
SL-304,RV-412
SL-302,RV-413
SL-305,RV-413
SL-306,RV-413
SL-302,RV-414
SL-306,RV-414
SL-303,RV-415
SL-308,RV-415
SL-305,RV-416
SL-311,RV-416
SL-313,RV-416
RV-408,YN-501
RV-416,YN-501
RV-405,YN-502
RV-412,YN-502
RV-403,YN-503
SL-313,YN-504
RV-407,YN-505
RV-415,YN-505
RV-415,YN-506
RV-401,YN-507
RV-416,YN-507
RV-410,YN-508
RV-411,YN-508
RV-408,YN-509
RV-413,YN-509
RV-413,YN-510
RV-404,YN-511
RV-409,YN-511
RV-402,YN-512
RV-406,YN-512
SL-311,YN-513
SL-313,YN-513
RV-401,YN-514
RV-402,YN-515
RV-406,YN-515
SL-307,YN-515
RV-403,YN-516
RV-405,YN-517
RV-403,YN-518
RV-409,YN-518
RV-407,YN-519
RV-411,YN-519
RV-413,YN-520
RV-414,YN-520
RV-414,YN-521
RV-407,YN-522
RV-415,YN-522
RV-404,YN-523
RV-412,YN-523
RV-406,YN-524
RV-410,YN-524
