P2
# a frame
128 128
255
0 0 0 0 0 0 0 0 0 0 0 0 0 0 0 0 0 0 0 0 0 0 0 0 0 0 0 0 0 0 0 0 0 0 0 0 0 0 0 0 0 0 0 0 0 0 0 0 0 0 0 0 0 0 0 0 134 151 164 172 177 177 175 169 159 145 127 105 81 57 36 26 0 0 0 0 0 0 0 0 0 0 0 0 0 0 0 0 0 0 0 0 0 0 0 0 0 0 0 0 0 0 0 0 0 0 0 0 0 0 0 0 0 0 0 0 0 0 0 0 0 0 0 0 0 0 0 0
0 0 0 0 0 0 0 0 0 0 0 0 0 0 0 0 0 0 0 0 0 0 0 0 0 0 0 0 0 0 0 0 0 0 0 0 0 0 0 0 0 0 0 0 0 0 0 0 0 0 186 214 227 229 223 214 203 194 186 181 179 180 183 189 197 207 216 224 229 228 218 197 165 123 78 41 26 44 0 0 0 0 0 0 0 0 0 0 0 0 0 0 0 0 0 0 0 0 0 0 0 0 0 0 0 0 0 0 0 0 0 0 0 0 0 0 0 0 0 0 0 0 0 0 0 0 0 0
0 0 0 0 0 0 0 0 0 0 0 0 0 0 0 0 0 0 0 0 0 0 0 0 0 0 0 0 0 0 0 0 0 0 0 0 0 0 0 0 0 0 0 0 0 0 210 229 221 194 161 128 99 77 60 49 41 37 34 33 33 34 36 40 46 55 66 82 102 126 153 180 206 224 229 216 182 130 73 32 31 81 0 0 0 0 0 0 0 0 0 0 0 0 0 0 0 0 0 0 0 0 0 0 0 0 0 0 0 0 0 0 0 0 0 0 0 0 0 0 0 0 0 0 0 0 0 0
0 0 0 0 0 0 0 0 0 0 0 0 0 0 0 0 0 0 0 0 0 0 0 0 0 0 0 0 0 0 0 0 0 0 0 0 0 0 0 0 0 0 0 227 220 181 130 85 52 33 26 27 33 41 50 57 63 67 69 68 67 63 58 52 45 39 32 28 26 27 34 47 68 96 131 169 203 226 227 199 144 78 31 36 103 0 0 0 0 0 0 0 0 0 0 0 0 0 0 0 0 0 0 0 0 0 0 0 0 0 0 0 0 0 0 0 0 0 0 0 0 0 0 0 0 0 0 0
0 0 0 0 0 0 0 0 0 0 0 0 0 0 0 0 0 0 0 0 0 0 0 0 0 0 0 0 0 0 0 0 0 0 0 0 0 0 0 0 227 215 159 97 50 28 28 41 62 85 106 124 139 150 157 162 165 165 163 160 156 149 141 132 122 110 97 84 70 56 43 33 27 26 33 49 76 113 156 197 225 226 190 124 55 26 69 166 0 0 0 0 0 0 0 0 0 0 0 0 0 0 0 0 0 0 0 0 0 0 0 0 0 0 0 0 0 0 0 0 0 0 0 0 0 0 0 0
0 0 0 0 0 0 0 0 0 0 0 0 0 0 0 0 0 0 0 0 0 0 0 0 0 0 0 0 0 0 0 0 0 0 0 0 0 0 225 171 97 43 26 38 67 102 134 160 180 195 204 211 214 216 217 217 215 213 210 206 201 195 187 179 170 159 148 135 122 108 93 77 62 48 36 28 26 32 50 81 122 169 210 229 211 152 74 27 57 156 0 0 0 0 0 0 0 0 0 0 0 0 0 0 0 0 0 0 0 0 0 0 0 0 0 0 0 0 0 0 0 0 0 0 0 0 0 0
0 0 0 0 0 0 0 0 0 0 0 0 0 0 0 0 0 0 0 0 0 0 0 0 0 0 0 0 0 0 0 0 0 0 0 0 211 133 58 26 38 76 120 160 189 208 220 226 228 229 229 229 229 229 229 228 226 223 220 215 209 202 195 186 178 168 158 148 137 126 115 103 91 78 64 51 40 30 26 28 41 66 105 153 200 228 218 162 80 27 59 165 0 0 0 0 0 0 0 0 0 0 0 0 0 0 0 0 0 0 0 0 0 0 0 0 0 0 0 0 0 0 0 0 0 0 0 0
0 0 0 0 0 0 0 0 0 0 0 0 0 0 0 0 0 0 0 0 0 0 0 0 0 0 0 0 0 0 0 0 0 0 202 112 41 28 61 114 163 198 218 227 229 228 226 225 224 224 226 227 229 229 229 227 225 221 216 211 204 197 189 180 171 161 151 140 130 119 109 98 89 79 70 62 53 44 36 29 26 28 40 64 102 150 198 228 217 157 72 26 77 190 0 0 0 0 0 0 0 0 0 0 0 0 0 0 0 0 0 0 0 0 0 0 0 0 0 0 0 0 0 0 0 0 0 0
0 0 0 0 0 0 0 0 0 0 0 0 0 0 0 0 0 0 0 0 0 0 0 0 0 0 0 0 0 0 0 0 206 110 36 32 80 140 189 217 228 229 224 218 214 212 212 215 219 223 226 228 229 229 228 226 222 218 212 206 199 191 183 173 164 154 143 133 122 112 101 91 82 72 64 56 49 42 37 33 29 26 26 31 45 71 109 158 205 229 208 137 52 30 114 220 0 0 0 0 0 0 0 0 0 0 0 0 0 0 0 0 0 0 0 0 0 0 0 0 0 0 0 0 0 0 0 0
0 0 0 0 0 0 0 0 0 0 0 0 0 0 0 0 0 0 0 0 0 0 0 0 0 0 0 0 0 0 220 125 39 33 87 154 203 226 229 222 212 203 198 197 200 206 212 218 222 226 228 229 229 228 226 223 219 214 208 201 193 185 176 166 157 146 136 125 115 104 94 84 75 66 58 51 44 38 34 30 27 26 26 26 30 39 56 85 126 175 217 228 187 102 31 55 171 227 0 0 0 0 0 0 0 0 0 0 0 0 0 0 0 0 0 0 0 0 0 0 0 0 0 0 0 0 0 0
0 0 0 0 0 0 0 0 0 0 0 0 0 0 0 0 0 0 0 0 0 0 0 0 0 0 0 0 0 160 54 28 81 155 207 228 226 214 199 188 183 183 189 197 204 211 216 221 225 227 229 229 229 227 224 221 216 210 203 196 188 179 169 159 149 139 128 118 107 97 87 77 69 60 53 46 40 35 31 28 26 26 26 27 30 33 40 52 74 107 150 197 227 216 149 59 28 114 223 0 0 0 0 0 0 0 0 0 0 0 0 0 0 0 0 0 0 0 0 0 0 0 0 0 0 0 0 0
0 0 0 0 0 0 0 0 0 0 0 0 0 0 0 0 0 0 0 0 0 0 0 0 0 0 0 207 90 26 63 142 204 228 224 207 189 175 168 169 177 186 194 202 209 215 220 224 227 229 229 229 228 225 222 217 212 205 198 190 181 172 162 152 142 131 121 110 100 90 80 71 63 55 48 42 36 32 29 27 26 26 27 29 32 37 42 48 57 73 98 135 180 218 227 184 95 28 70 195 210 0 0 0 0 0 0 0 0 0 0 0 0 0 0 0 0 0 0 0 0 0 0 0 0 0 0 0
0 0 0 0 0 0 0 0 0 0 0 0 0 0 0 0 0 0 0 0 0 0 0 0 0 0 155 43 38 114 191 227 225 205 182 165 156 156 164 174 183 192 199 207 213 218 223 226 228 229 229 228 226 223 219 214 207 200 193 184 175 165 155 145 135 124 113 103 93 83 74 65 57 50 43 38 33 30 27 26 26 26 28 31 35 40 46 53 61 69 80 99 129 169 209 229 204 126 40 44 161 227 0 0 0 0 0 0 0 0 0 0 0 0 0 0 0 0 0 0 0 0 0 0 0 0 0 0
0 0 0 0 0 0 0 0 0 0 0 0 0 0 0 0 0 0 0 0 0 0 0 0 0 102 26 72 162 219 228 208 181 158 145 143 151 161 171 180 189 197 204 211 217 221 225 228 229 229 229 227 224 220 215 210 203 195 187 178 168 159 148 138 127 117 106 96 86 77 68 59 52 45 39 34 31 28 26 26 26 28 30 34 39 44 51 58 67 75 85 95 108 131 165 202 228 216 149 57 31 131 229 0 0 0 0 0 0 0 0 0 0 0 0 0 0 0 0 0 0 0 0 0 0 0 0 0
0 0 0 0 0 0 0 0 0 0 0 0 0 0 0 0 0 0 0 0 0 0 0 195 62 32 112 197 229 217 186 157 139 132 137 147 157 167 177 186 194 202 209 215 220 224 227 229 229 229 228 225 222 217 211 205 198 190 181 172 162 152 141 131 120 109 99 89 79 70 62 54 47 41 36 32 29 27 26 26 27 29 33 37 43 49 56 64 73 82 92 102 112 123 139 167 200 226 222 165 72 26 109 225 154 0 0 0 0 0 0 0 0 0 0 0 0 0 0 0 0 0 0 0 0 0 0 0
0 0 0 0 0 0 0 0 0 0 0 0 0 0 0 0 0 0 0 0 0 0 164 39 50 147 217 227 199 165 138 124 124 133 144 154 164 174 183 192 200 207 213 218 223 226 228 229 229 228 226 223 219 213 207 200 192 184 175 165 155 144 134 123 113 102 92 82 73 64 56 49 43 37 33 29 27 26 26 26 28 32 36 41 47 54 62 70 79 89 99 109 120 130 141 152 173 201 225 224 173 82 26 95 219 167 0 0 0 0 0 0 0 0 0 0 0 0 0 0 0 0 0 0 0 0 0 0
0 0 0 0 0 0 0 0 0 0 0 0 0 0 0 0 0 0 0 0 0 138 28 72 174 227 218 181 145 122 114 119 129 140 150 161 171 180 189 197 204 211 217 221 225 228 229 229 229 227 224 220 215 209 203 195 187 178 168 158 148 137 127 116 106 95 85 76 67 59 51 45 39 34 30 28 26 26 26 28 31 34 39 45 52 59 67 76 86 96 106 116 127 138 148 159 168 183 205 226 224 177 88 26 88 216 172 0 0 0 0 0 0 0 0 0 0 0 0 0 0 0 0 0 0 0 0 0
0 0 0 0 0 0 0 0 0 0 0 0 0 0 0 0 0 0 0 0 118 26 92 193 229 206 164 130 110 106 115 126 136 147 157 167 177 186 194 202 209 215 220 224 227 229 229 229 228 225 222 217 211 205 198 190 181 171 162 151 141 130 120 109 99 89 79 70 61 54 47 41 36 32 28 26 26 26 27 30 33 38 43 49 57 65 73 83 93 103 113 124 134 145 155 165 175 184 194 211 227 223 176 88 26 87 216 170 0 0 0 0 0 0 0 0 0 0 0 0 0 0 0 0 0 0 0 0
0 0 0 0 0 0 0 0 0 0 0 0 0 0 0 0 0 0 0 107 26 108 205 228 195 150 117 101 101 111 122 132 143 153 164 173 183 191 199 206 213 218 223 226 228 229 229 228 226 223 219 213 207 200 192 184 175 165 155 144 134 123 113 102 92 82 73 64 56 49 43 37 33 29 27 26 26 27 29 32 36 41 47 54 62 71 80 89 100 110 120 131 142 152 162 172 182 190 198 206 218 229 221 172 84 26 93 220 160 0 0 0 0 0 0 0 0 0 0 0 0 0 0 0 0 0 0 0
0 0 0 0 0 0 0 0 0 0 0 0 0 0 0 0 0 0 103 27 118 212 225 185 138 107 94 97 107 118 129 139 150 160 170 179 188 196 204 211 216 221 225 227 229 229 229 227 224 220 215 210 203 195 187 178 168 158 148 137 127 116 106 95 85 76 67 59 51 45 39 34 30 28 26 26 26 28 31 34 39 45 52 59 68 77 86 96 107 117 128 138 149 159 169 179 188 196 203 210 216 223 229 216 163 76 26 104 225 143 0 0 0 0 0 0 0 0 0 0 0 0 0 0 0 0 0 0
0 0 0 0 0 0 0 0 0 0 0 0 0 0 0 0 0 106 27 122 216 222 177 129 99 88 93 104 114 125 135 146 156 166 176 185 194 201 208 214 219 224 227 229 229 229 228 225 222 217 212 205 198 190 181 172 162 152 141 131 120 109 99 89 79 70 62 54 47 41 36 32 28 26 26 26 27 30 33 38 43 50 57 65 74 83 93 103 114 124 135 146 156 166 176 185 193 201 208 214 219 223 228 229 209 151 64 28 122 229 117 0 0 0 0 0 0 0 0 0 0 0 0 0 0 0 0 0
0 0 0 0 0 0 0 0 0 0 0 0 0 0 0 0 118 26 120 217 221 172 123 93 83 90 100 110 121 131 142 152 163 172 182 191 199 206 212 218 222 226 228 229 229 228 226 223 219 214 208 201 193 184 175 165 155 145 134 124 113 103 92 82 73 64 56 49 43 37 33 29 27 26 26 27 29 32 36 41 47 54 62 71 80 90 100 110 121 131 142 153 163 173 182 191 199 206 212 218 222 226 228 229 225 199 135 51 34 146 228 85 0 0 0 0 0 0 0 0 0 0 0 0 0 0 0 0
0 0 0 0 0 0 0 0 0 0 0 0 0 0 0 137 26 112 215 221 170 118 88 79 86 96 106 117 127 138 149 159 169 178 187 196 203 210 216 221 224 227 229 229 229 227 225 221 216 210 203 196 187 178 169 159 149 138 127 117 106 96 86 76 67 59 52 45 39 34 30 28 26 26 26 28 31 34 39 45 52 59 68 77 86 96 107 117 128 139 149 159 169 179 188 196 204 210 216 221 225 227 229 229 229 219 185 115 38 47 175 215 52 0 0 0 0 0 0 0 0 0 0 0 0 0 0 0
0 0 0 0 0 0 0 0 0 0 0 0 0 0 164 28 97 210 223 171 117 85 75 82 92 102 113 123 134 145 155 165 175 184 193 200 208 214 219 223 226 228 229 229 228 226 222 218 212 206 199 191 182 172 163 152 142 131 121 110 100 89 80 71 62 54 47 41 36 32 29 26 26 26 27 29 33 37 43 49 57 65 74 83 93 103 114 124 135 146 156 166 176 185 193 201 208 214 219 224 227 229 229 229 228 224 210 168 93 29 69 203 186 28 0 0 0 0 0 0 0 0 0 0 0 0 0 0
0 0 0 0 0 0 0 0 0 0 0 0 0 0 37 78 200 226 175 118 84 72 78 88 98 108 119 130 140 151 161 171 181 189 198 205 211 217 222 225 228 229 229 229 227 224 220 214 208 201 194 185 176 166 156 146 135 125 114 103 93 83 74 65 57 50 43 38 33 30 27 26 26 26 28 32 36 41 47 54 62 70 80 89 99 110 121 131 142 152 163 172 182 191 199 206 212 218 222 226 228 229 229 228 226 223 217 196 146 69 26 103 225 139 0 0 0 0 0 0 0 0 0 0 0 0 0 0
0 0 0 0 0 0 0 0 0 0 0 0 0 60 55 184 229 182 121 83 70 75 84 94 104 115 126 136 147 157 167 177 186 194 202 209 215 220 224 227 229 229 229 228 225 221 216 211 204 197 188 180 170 160 150 139 128 118 107 97 87 77 68 60 52 45 40 35 31 28 26 26 26 28 30 34 39 45 52 59 67 76 86 96 106 117 127 138 149 159 169 179 188 196 203 210 216 221 225 227 229 229 229 227 224 220 216 207 178 120 47 34 145 228 82 0 0 0 0 0 0 0 0 0 0 0 0 0
0 0 0 0 0 0 0 0 0 0 0 0 100 35 160 229 193 128 85 68 71 80 90 100 111 121 132 143 153 163 173 182 191 199 206 213 218 223 226 228 229 229 228 226 223 218 213 207 200 192 183 174 164 154 143 133 122 111 101 91 81 71 63 55 48 42 36 32 29 27 26 26 27 29 33 37 43 49 56 64 73 82 92 102 113 124 134 145 155 166 175 185 193 201 208 214 219 223 227 229 229 229 228 225 222 217 212 205 193 156 92 31 59 190 201 35 0 0 0 0 0 0 0 0 0 0 0 0
0 0 0 0 0 0 0 0 0 0 0 154 26 125 225 205 139 89 68 67 76 86 96 106 117 128 138 149 159 169 179 188 196 204 210 216 221 225 227 229 229 229 227 224 220 215 209 202 195 186 177 168 158 147 137 126 115 105 94 84 75 66 58 50 44 38 33 30 27 26 26 26 28 31 35 40 47 54 61 70 79 89 99 109 120 131 141 152 162 172 181 190 198 206 212 218 222 226 228 229 229 228 226 223 219 214 208 200 193 175 130 63 26 100 223 143 31 0 0 0 0 0 0 0 0 0 0 0
0 0 0 0 0 0 0 0 0 0 0 40 84 210 218 154 97 69 64 73 82 92 102 113 123 134 145 155 165 175 184 193 201 208 214 219 223 226 229 229 229 228 225 222 217 212 205 198 190 181 171 162 151 141 130 119 109 98 88 78 69 61 53 46 40 35 31 28 26 26 26 27 30 34 38 44 51 58 67 76 85 95 105 116 127 137 148 158 168 178 187 195 203 210 216 221 224 227 229 229 229 227 224 221 216 210 203 195 187 178 153 100 39 39 154 225 71 0 0 0 0 0 0 0 0 0 0 0
0 0 0 0 0 0 0 0 0 0 86 45 180 228 173 108 72 62 69 78 88 98 108 119 130 140 151 161 171 181 189 198 205 212 217 222 225 228 229 229 229 227 223 219 214 208 201 193 184 175 165 155 145 134 123 113 102 92 82 73 64 56 49 42 37 32 29 27 26 26 27 29 32 37 42 48 55 63 72 81 91 102 112 123 133 144 155 165 175 184 192 200 207 214 219 223 226 228 229 229 228 226 222 218 212 206 198 190 181 172 160 127 70 26 75 206 182 26 0 0 0 0 0 0 0 0 0 0
0 0 0 0 0 0 0 0 0 159 26 134 228 195 124 78 61 65 74 84 94 104 114 125 136 147 157 167 177 186 194 202 209 215 220 224 227 229 229 229 227 225 221 216 211 204 196 188 179 169 159 149 138 128 117 106 96 86 76 67 59 51 45 39 34 30 28 26 26 26 28 31 35 40 46 53 60 69 78 88 98 108 119 129 140 151 161 171 181 189 198 205 212 217 222 225 228 229 229 229 227 223 219 214 208 201 193 184 175 165 155 139 98 43 32 132 229 101 57 0 0 0 0 0 0 0 0 0
0 0 0 0 0 0 0 0 0 48 78 210 216 146 89 63 62 70 80 89 100 110 121 131 142 153 163 173 182 191 199 206 213 218 223 226 228 229 229 228 226 223 218 213 207 199 191 183 173 163 153 143 132 121 111 100 90 80 71 62 54 47 41 36 32 28 26 26 26 27 30 33 38 43 50 57 66 74 84 94 104 115 125 136 147 157 167 177 186 195 202 209 215 220 224 227 229 229 229 227 225 221 216 210 204 196 188 179 169 159 149 138 115 67 27 65 194 199 33 0 0 0 0 0 0 0 0 0
0 0 0 0 0 0 0 0 121 33 168 229 173 105 68 59 67 76 85 95 106 116 127 138 148 159 169 178 187 196 203 210 216 221 225 227 229 229 229 227 224 220 215 209 202 195 186 177 167 157 147 136 126 115 104 94 84 74 66 57 50 43 38 33 30 27 26 26 26 29 32 36 41 47 54 62 71 80 90 100 111 121 132 143 153 164 173 183 192 200 207 213 218 223 226 228 229 229 228 226 222 218 212 206 199 191 182 173 163 152 142 131 119 87 41 32 125 229 115 47 0 0 0 0 0 0 0 0
0 0 0 0 0 0 0 0 34 103 222 203 129 78 59 63 72 81 91 101 112 122 133 144 154 165 174 184 192 200 207 214 219 224 227 229 229 229 227 224 221 216 211 205 198 190 181 171 162 151 141 130 119 108 98 88 78 69 61 53 46 40 35 31 28 26 26 26 28 30 34 39 45 52 59 67 77 86 96 107 117 128 139 149 160 170 179 188 197 204 211 217 221 225 228 229 229 229 227 224 220 215 209 202 194 185 176 166 156 146 135 124 113 97 59 26 66 192 202 35 0 0 0 0 0 0 0 0
0 0 0 0 0 0 0 103 42 184 225 160 94 63 59 68 77 86 97 107 118 128 139 150 160 170 180 189 197 205 212 218 223 227 229 229 229 227 223 219 215 209 203 197 190 183 175 166 155 145 134 124 113 102 92 82 73 64 56 49 42 37 32 29 27 26 26 27 29 32 37 42 49 56 64 73 82 92 102 113 124 135 145 156 166 176 185 194 201 208 214 220 224 227 229 229 229 228 225 221 217 211 204 197 188 179 170 160 149 139 128 117 107 96 72 35 35 130 229 111 50 0 0 0 0 0 0 0
0 0 0 0 0 0 0 30 115 226 195 119 73 58 64 73 82 92 102 113 124 135 145 156 166 176 185 194 202 210 217 223 227 229 229 228 226 222 217 211 205 199 193 187 180 173 166 158 149 139 128 117 107 96 86 76 67 59 51 45 39 34 30 28 26 26 26 28 31 35 40 46 53 61 69 79 88 98 109 120 130 141 152 162 172 181 190 198 206 212 218 222 226 228 229 229 228 226 223 219 213 207 200 192 183 174 164 153 143 132 121 111 100 90 77 47 26 76 201 193 30 0 0 0 0 0 0 0
0 0 0 0 0 0 104 43 188 223 154 90 62 60 69 78 88 98 108 119 130 141 151 162 172 181 190 199 208 216 222 227 229 229 228 224 219 213 207 200 193 186 179 173 167 160 154 147 140 131 122 111 100 90 80 71 62 54 47 41 36 32 28 26 26 26 27 30 33 38 44 50 58 66 75 84 94 105 115 126 137 148 158 168 178 187 195 203 210 216 221 225 227 229 229 229 227 224 220 215 209 202 195 186 177 167 157 147 136 125 115 104 94 84 74 56 29 43 148 229 90 68 0 0 0 0 0 0
0 0 0 0 0 0 33 110 226 194 118 72 58 65 74 83 93 104 114 125 136 147 157 167 177 186 196 206 215 222 227 229 229 227 222 216 209 201 193 185 177 170 163 157 151 145 140 134 128 121 114 105 94 84 75 66 58 50 44 38 33 30 27 26 26 26 29 32 36 41 47 55 62 71 80 90 101 111 122 133 143 154 164 174 183 192 200 207 214 219 223 226 228 229 229 228 226 222 217 212 205 198 190 181 171 161 151 140 129 119 108 97 87 78 68 58 36 29 97 216 169 26 0 0 0 0 0 0
0 0 0 0 0 125 36 180 225 157 91 62 61 70 79 89 99 109 120 131 142 152 163 173 182 193 203 213 221 226 229 229 226 221 214 205 195 186 176 167 159 151 144 138 133 128 124 120 115 110 104 97 88 79 70 61 53 46 40 35 31 28 26 26 26 28 30 34 39 45 52 59 68 77 86 96 107 117 128 139 150 160 170 180 189 197 205 211 217 222 225 228 229 229 229 227 223 219 214 208 201 193 184 175 165 155 144 134 123 112 101 91 81 72 63 55 41 26 61 175 219 58 108 0 0 0 0 0
0 0 0 0 0 47 91 221 201 123 74 59 66 75 84 94 105 115 126 137 148 158 168 178 189 200 210 219 226 229 229 226 220 211 201 190 178 167 156 147 138 130 124 119 114 111 107 104 101 98 93 88 81 73 65 56 49 43 37 33 29 27 26 26 27 29 32 37 42 49 56 64 73 82 92 103 113 124 135 145 156 166 176 185 194 202 209 215 220 224 227 229 229 229 228 225 221 216 210 204 196 188 179 169 159 148 138 127 116 105 95 85 75 66 58 51 43 27 39 129 228 127 38 0 0 0 0 0
0 0 0 0 165 26 158 229 168 97 65 62 71 80 90 100 111 121 132 143 154 164 174 184 196 207 217 224 229 229 226 219 210 198 186 172 159 147 135 125 117 110 104 99 96 93 91 89 87 85 82 78 74 67 60 52 45 39 34 30 28 26 26 26 28 31 35 40 46 53 61 69 78 88 98 109 119 130 141 152 162 172 182 190 199 206 212 218 222 226 228 229 229 228 226 223 218 213 206 199 191 182 173 163 152 142 131 120 109 99 89 79 70 61 53 46 40 30 29 90 206 190 29 171 0 0 0 0
0 0 0 0 82 60 207 213 136 80 61 67 76 85 95 106 116 127 138 149 159 169 180 191 203 214 223 228 229 227 220 210 197 183 168 153 138 125 114 104 96 90 85 81 78 76 75 74 73 72 71 69 65 61 55 48 42 36 32 29 27 26 26 27 29 33 38 43 50 57 65 74 84 94 104 115 126 137 147 158 168 178 187 195 203 210 216 221 225 227 229 229 229 227 224 220 215 209 202 194 186 176 167 157 146 135 124 114 103 93 83 73 64 56 49 42 37 31 26 63 171 224 71 90 0 0 0 0
0 0 0 0 32 118 228 186 110 70 63 71 81 91 101 111 122 133 144 154 165 175 186 198 210 220 227 229 228 222 211 198 182 166 149 133 118 105 94 85 77 72 67 64 62 61 61 61 61 61 60 59 57 54 50 44 38 34 30 27 26 26 26 28 31 36 41 47 54 62 71 80 90 100 111 121 132 143 154 164 174 183 192 200 207 214 219 223 226 228 229 229 228 225 222 217 212 205 197 189 180 171 161 150 139 129 118 107 97 86 77 68 59 52 45 39 34 30 26 46 134 228 131 36 0 0 0 0
0 0 0 148 30 173 226 158 92 65 67 76 86 96 107 117 128 139 150 160 170 180 192 205 216 224 229 229 224 214 201 184 166 147 130 113 98 86 76 67 61 56 53 51 49 49 49 49 50 50 51 51 50 48 45 41 36 31 28 26 26 26 27 30 34 38 44 51 58 67 76 86 96 106 117 128 139 149 160 170 179 188 197 204 211 217 222 225 228 229 229 229 227 223 219 214 208 201 193 184 175 165 154 144 133 122 111 101 90 81 71 62 54 47 41 36 32 28 26 36 103 212 184 28 177 0 0 0
0 0 0 78 65 211 210 132 80 64 72 81 91 102 112 123 134 145 155 166 175 186 199 211 221 227 229 226 218 205 188 169 149 130 111 95 81 69 60 53 48 44 42 40 39 39 39 40 41 42 43 43 43 42 40 37 33 30 27 26 26 27 29 32 36 42 48 55 63 72 81 91 102 112 123 134 145 155 166 175 185 193 201 208 215 220 224 227 229 229 229 228 225 221 216 210 204 196 187 178 169 159 148 137 126 116 105 94 84 75 66 58 50 43 38 33 30 27 26 31 80 186 217 57 108 0 0 0
0 0 0 34 115 228 187 112 72 68 77 87 97 107 118 129 140 150 161 171 181 192 205 216 225 229 228 222 211 195 175 154 133 113 95 79 66 56 48 42 38 36 34 33 32 32 33 33 34 35 37 37 38 37 36 34 31 28 26 26 26 28 30 34 39 45 52 60 68 77 87 97 108 119 129 140 151 161 171 181 190 198 206 212 218 222 226 228 229 229 228 226 223 218 213 206 199 191 182 173 163 152 142 131 120 109 99 88 79 69 61 53 46 40 35 31 28 26 26 29 63 159 229 103 53 0 0 0
0 0 169 27 162 228 164 97 69 73 82 92 102 113 124 135 146 156 166 176 186 198 210 220 227 229 226 217 203 184 163 140 118 98 81 66 54 46 39 35 32 30 29 28 28 28 28 29 30 31 32 33 33 33 33 31 29 27 26 26 27 29 32 37 42 49 56 64 73 83 93 103 114 125 136 146 157 167 177 186 195 203 209 215 220 224 227 229 229 229 227 224 220 215 209 202 194 186 177 167 157 146 135 124 113 103 92 82 73 64 56 49 42 37 32 29 27 26 26 28 53 134 226 150 27 212 0 0
0 0 109 47 198 217 143 87 70 77 87 97 108 119 130 140 151 162 172 181 191 203 214 224 229 229 223 211 194 173 150 127 105 85 69 55 45 38 33 30 28 27 26 26 26 26 26 27 27 28 29 29 30 30 30 29 28 26 26 26 28 31 35 40 46 53 61 69 79 88 99 109 120 131 142 153 163 173 182 191 199 207 213 218 223 226 228 229 229 228 226 222 217 212 205 198 189 180 171 161 150 140 129 118 107 97 86 77 68 59 51 45 39 34 30 27 26 26 26 29 47 113 213 187 30 165 0 0
0 0 60 82 219 202 126 81 73 83 93 103 114 124 135 146 157 167 177 186 196 208 218 226 229 227 219 205 186 163 139 116 94 75 59 47 39 33 29 27 26 26 26 26 26 26 26 26 26 26 27 27 28 28 28 27 26 26 26 27 29 33 38 43 50 57 66 75 84 94 105 115 126 137 148 159 169 178 188 196 204 210 216 221 225 228 229 229 229 227 224 219 214 208 201 193 184 175 165 155 144 133 122 111 101 90 81 71 62 54 47 41 36 32 28 26 26 26 27 30 43 97 197 212 53 112 0 0
0 0 32 121 229 185 113 78 78 88 98 109 119 130 141 152 162 172 182 191 201 212 221 228 229 225 215 199 178 154 130 106 85 66 52 41 34 29 27 26 26 26 26 26 26 26 26 26 26 26 26 26 26 27 27 26 26 26 26 28 31 35 41 47 54 62 71 80 90 100 111 122 133 143 154 164 174 184 192 200 208 214 219 223 227 229 229 229 228 225 221 217 211 204 196 188 179 169 159 148 138 127 116 105 95 85 75 66 58 50 43 38 33 30 27 26 26 27 29 32 42 86 179 225 85 67 0 0
0 180 26 157 229 168 103 78 83 93 103 114 125 136 147 157 168 177 187 195 205 215 224 229 229 223 211 193 171 147 122 98 77 60 47 37 31 27 26 26 26 27 27 28 28 27 27 26 26 26 26 26 26 26 26 26 26 26 27 30 33 38 44 51 58 67 76 85 96 106 117 128 139 149 160 170 180 189 197 205 211 217 222 225 228 229 229 228 226 223 219 213 207 200 192 183 173 163 153 142 131 120 110 99 89 79 70 61 53 46 40 35 31 28 26 26 26 28 31 35 42 78 163 229 119 39 227 0
0 136 36 184 223 154 97 80 88 98 109 120 131 142 152 163 173 182 191 199 209 218 225 229 228 221 207 188 166 141 116 92 72 55 43 34 29 26 26 26 27 28 29 29 29 29 28 27 27 26 26 26 26 26 26 26 26 26 28 32 36 41 48 55 63 72 81 91 101 112 123 134 145 155 166 176 185 194 202 209 215 220 224 227 229 229 229 227 225 221 216 210 203 195 186 177 167 157 147 136 125 114 103 93 83 73 64 56 49 42 37 32 29 27 26 26 27 29 33 37 44 73 150 228 149 27 207 0
0 96 55 204 215 143 93 83 93 104 115 125 136 147 158 168 178 187 195 203 212 220 227 229 227 219 204 185 161 136 111 88 68 53 41 33 28 26 26 26 27 29 30 30 30 30 29 29 28 27 26 26 26 26 26 26 26 27 30 34 39 45 52 59 68 77 87 97 107 118 129 140 151 161 171 181 190 198 206 212 218 222 226 228 229 229 228 226 222 218 212 206 198 190 181 172 162 151 140 129 119 108 97 87 77 68 59 52 45 39 34 30 27 26 26 26 28 31 35 41 47 71 139 223 173 27 177 0
0 64 78 217 205 134 92 88 99 109 120 131 142 153 163 173 183 192 200 207 215 222 228 229 226 217 202 182 158 133 109 86 66 51 40 32 28 26 26 27 28 29 30 31 31 31 30 29 28 27 27 26 26 26 26 26 27 29 32 36 42 48 56 64 73 82 92 103 113 124 135 146 157 167 177 186 195 203 209 216 221 224 227 229 229 229 227 224 220 215 209 202 194 185 176 166 156 145 134 123 112 102 91 81 72 63 55 48 41 36 32 28 26 26 26 27 30 34 38 44 51 70 131 216 191 36 144 0
0 43 102 225 197 128 92 94 104 115 126 137 148 158 168 178 187 196 204 210 217 224 228 229 225 216 200 180 157 132 108 85 66 51 39 32 28 26 26 27 28 29 31 31 31 31 31 30 29 28 27 27 26 26 26 27 28 30 34 39 45 52 60 69 78 88 98 109 120 130 141 152 163 173 182 191 199 207 213 218 223 226 228 229 229 228 225 222 217 211 205 197 189 180 170 160 149 139 128 117 106 95 85 76 66 58 50 44 38 33 30 27 26 26 27 29 32 36 42 48 55 71 126 210 204 49 114 0
0 31 122 228 189 123 94 99 110 121 131 142 153 164 174 183 192 200 207 214 220 225 229 229 225 215 199 180 157 132 108 86 67 51 40 32 28 26 26 26 28 29 30 31 31 31 30 30 29 28 27 27 27 27 27 28 29 32 37 43 49 56 65 74 83 93 104 115 126 137 147 158 168 178 187 196 203 210 216 221 225 228 229 229 229 227 224 219 214 208 201 193 184 174 164 154 143 132 121 111 100 89 80 70 61 54 46 40 35 31 28 26 26 26 28 30 34 39 45 52 60 74 123 204 213 63 90 0
197 26 140 229 183 121 97 104 115 126 137 148 158 169 178 188 196 204 211 217 222 226 229 229 224 214 199 180 157 134 110 88 69 53 42 34 29 26 26 26 27 28 29 30 30 30 30 29 29 28 28 27 27 27 28 29 31 35 40 46 53 61 70 79 89 99 110 121 132 143 153 164 174 183 192 200 207 214 219 223 227 229 229 229 228 225 221 216 211 204 196 188 178 169 158 148 137 126 115 104 94 84 74 65 57 49 43 37 33 29 27 26 26 27 29 33 37 43 49 57 65 77 121 200 219 77 71 226
180 26 154 229 178 120 101 110 121 132 143 153 164 174 183 192 200 207 214 219 223 227 229 229 224 214 200 181 159 136 113 91 72 57 44 36 30 27 26 26 26 27 28 29 29 29 29 29 28 28 28 27 27 28 28 30 33 37 43 50 57 66 75 84 94 105 116 127 138 149 159 169 179 188 197 204 211 217 222 225 228 229 229 228 226 223 219 213 207 200 191 182 173 163 152 142 131 120 109 98 88 78 69 60 52 45 39 34 30 28 26 26 26 28 31 35 40 47 54 62 70 81 121 196 223 89 57 229
163 28 165 228 175 121 105 115 126 137 148 159 169 179 188 196 204 211 217 221 225 228 229 228 223 214 201 183 162 140 117 96 77 61 48 39 32 28 26 26 26 26 27 28 28 28 28 28 28 28 27 27 27 28 29 31 35 40 47 54 62 70 80 90 100 111 122 133 144 154 165 175 184 193 201 208 214 220 224 227 229 229 229 227 225 221 216 210 203 195 186 177 167 157 146 135 124 113 103 92 82 73 64 56 48 42 36 32 29 27 26 26 27 30 33 38 44 51 58 67 76 86 123 195 225 98 48 229
150 30 172 228 173 122 110 121 132 143 154 164 174 184 192 200 208 214 219 224 227 229 229 228 223 214 202 185 165 144 122 101 82 66 53 42 35 30 27 26 26 26 26 26 27 27 27 27 27 27 27 27 28 29 30 33 38 44 50 58 66 76 85 96 106 117 128 139 150 160 170 180 189 198 205 212 217 222 226 228 229 229 228 226 223 218 212 206 198 190 181 172 161 151 140 129 118 107 97 86 77 67 59 51 44 38 34 30 27 26 26 26 29 32 36 41 48 55 63 72 82 92 125 194 226 105 42 226
140 33 176 227 173 125 116 127 138 148 159 169 179 188 197 204 211 217 222 225 228 229 229 228 223 215 203 187 169 149 128 108 89 72 58 47 39 33 29 27 26 26 26 26 26 26 26 26 27 27 27 27 28 29 32 36 41 47 54 62 71 81 91 101 112 123 134 145 156 166 176 185 194 202 209 215 220 224 227 229 229 229 227 224 220 215 209 202 194 185 176 166 155 145 134 123 112 101 91 81 71 62 54 47 41 36 31 28 26 26 26 27 30 34 39 45 52 60 68 78 87 98 129 195 226 109 39 224
134 35 178 227 175 129 121 132 143 154 164 174 184 193 201 208 214 219 224 227 229 229 229 227 222 215 204 190 173 154 134 114 96 79 65 53 44 37 32 29 27 26 26 26 26 26 26 26 26 26 27 27 28 30 34 38 44 51 59 67 76 86 96 107 118 129 140 151 161 171 181 190 198 206 212 218 223 226 228 229 229 228 226 222 217 212 205 197 189 180 170 160 149 139 128 117 106 95 85 75 66 58 50 43 38 33 29 27 26 26 27 29 32 37 42 49 56 65 74 83 94 104 133 197 226 110 37 222
132 35 178 227 177 133 127 138 149 159 169 179 188 197 204 211 217 222 225 228 229 229 228 226 222 215 204 191 176 158 140 121 103 86 72 60 50 42 36 32 29 28 26 26 26 26 26 26 26 26 27 28 29 32 36 41 48 55 63 72 82 92 102 113 124 135 146 157 167 177 186 195 203 210 216 221 225 227 229 229 229 227 224 220 214 208 201 193 184 175 164 154 143 132 121 110 100 89 79 70 61 53 46 40 35 31 28 26 26 26 28 31 35 40 46 53 61 70 79 89 100 110 138 199 225 109 37 222
134 34 176 228 181 138 132 143 154 164 174 184 193 201 208 214 220 224 227 229 229 229 227 225 220 214 205 193 178 162 145 127 110 94 79 67 56 47 41 36 32 30 28 27 26 26 26 26 26 26 27 28 30 34 39 45 52 59 68 77 87 97 108 119 130 141 152 162 172 182 191 199 207 213 219 223 226 228 229 229 228 225 222 217 211 204 196 188 179 169 159 148 137 126 115 104 94 84 74 65 57 49 42 37 32 29 27 26 26 27 29 33 38 43 50 58 66 75 85 95 106 117 144 203 224 105 39 223
139 32 171 229 186 143 138 149 159 170 179 188 197 205 211 217 222 225 228 229 229 228 226 223 218 212 204 193 180 165 149 133 116 101 86 73 62 53 46 40 36 32 30 28 27 26 26 26 26 26 27 29 32 36 42 48 56 64 73 83 93 103 114 125 136 147 158 168 178 187 196 203 210 216 221 225 228 229 229 229 227 223 219 214 207 200 192 183 173 163 153 142 131 120 109 98 88 78 69 60 52 45 39 34 30 28 26 26 26 28 31 36 41 47 54 63 71 81 91 101 112 123 151 207 222 99 42 225
148 29 163 229 191 149 143 154 165 175 184 193 201 208 214 220 224 227 229 229 229 227 225 221 215 209 202 192 181 167 153 137 122 107 93 80 69 59 51 45 39 35 32 30 28 27 26 26 26 26 28 30 34 39 45 52 60 69 78 88 98 109 120 131 142 153 163 173 183 192 200 207 214 219 223 227 229 229 229 228 225 221 216 210 203 195 187 178 168 157 147 136 125 114 103 92 82 73 64 55 48 42 36 32 29 26 26 26 27 30 34 39 44 51 59 68 77 87 97 108 119 130 157 212 218 90 48 227
161 27 153 229 197 156 149 159 170 179 189 197 205 211 217 222 226 228 229 229 228 226 223 218 212 206 198 190 179 167 154 140 126 111 98 85 74 64 56 49 43 38 34 31 29 27 26 26 26 27 29 32 37 42 49 56 65 74 83 94 104 115 126 137 148 159 169 179 188 196 204 211 217 222 225 228 229 229 228 226 223 218 213 206 199 191 182 172 162 151 140 129 118 108 97 87 77 67 59 51 44 38 34 30 27 26 26 27 29 32 36 42 48 56 64 73 83 93 103 114 125 136 165 217 213 80 56 229
177 26 140 228 204 163 154 165 175 184 193 201 208 215 220 224 227 229 229 229 227 224 220 215 209 202 194 185 176 165 153 141 127 114 101 89 78 68 59 52 45 40 36 32 29 27 26 26 26 28 31 35 40 46 53 61 69 79 89 99 110 121 132 143 154 164 174 184 193 201 208 214 220 224 227 229 229 229 227 225 221 216 209 202 194 186 176 166 156 145 134 123 112 101 91 81 71 62 54 47 41 35 31 28 26 26 26 28 30 34 39 45 52 60 69 78 88 99 110 121 132 143 173 221 206 67 69 229
194 27 124 225 211 171 160 170 180 189 197 205 212 217 222 226 228 229 229 228 226 222 218 212 206 198 190 181 171 161 150 138 126 114 102 91 80 70 61 53 46 41 36 32 29 27 26 26 27 29 33 37 43 49 57 65 74 84 94 105 116 127 138 149 160 170 180 189 197 205 212 217 222 226 228 229 229 228 226 222 218 212 206 198 190 181 171 161 150 139 128 117 106 95 85 75 66 58 50 43 38 33 29 27 26 26 27 29 33 37 43 49 57 65 74 84 94 105 116 127 138 149 181 225 195 55 86 224
211 33 105 219 218 179 165 175 184 193 201 208 215 220 224 227 229 229 229 227 224 220 215 209 202 194 185 176 166 155 144 133 122 111 100 89 79 69 60 53 46 40 35 31 28 26 26 26 28 31 35 40 46 53 61 70 80 90 100 111 122 133 144 155 165 175 185 193 202 209 215 220 224 227 229 229 229 227 224 220 215 209 201 193 185 175 165 155 144 133 122 111 100 90 80 70 61 53 46 40 35 31 28 26 26 26 28 31 35 40 46 54 62 71 80 90 101 111 122 133 144 156 189 228 182 42 108 213
224 46 84 210 223 188 171 180 189 197 205 212 217 222 226 228 229 229 228 226 222 218 212 205 198 189 180 170 160 150 139 128 117 106 95 85 75 66 57 50 43 37 33 29 27 26 26 27 29 33 37 43 50 58 66 75 85 95 106 117 128 139 150 160 171 180 190 198 206 212 218 222 226 228 229 229 228 226 222 217 212 205 197 189 179 170 159 149 138 127 116 105 94 84 74 65 57 49 43 37 32 29 27 26 26 27 30 33 38 44 51 58 67 76 86 96 107 118 129 140 151 163 198 229 165 32 134 193
229 67 63 195 228 197 178 184 193 201 208 215 220 224 227 229 229 229 227 224 220 215 209 202 194 185 175 165 155 144 133 122 111 100 90 80 70 61 53 46 40 35 31 28 26 26 26 28 31 35 40 47 54 62 71 80 90 101 112 123 134 145 156 166 176 186 194 202 209 215 221 225 227 229 229 229 227 224 220 214 208 201 192 184 174 164 153 143 131 120 109 99 88 78 69 60 52 45 39 34 30 28 26 26 26 28 31 36 41 48 55 63 72 82 92 102 113 124 135 146 157 170 207 228 144 26 164 163
0 96 43 176 229 207 184 189 197 205 212 218 222 226 228 229 229 228 226 222 218 212 205 198 189 180 170 160 149 138 127 116 105 94 84 74 65 57 49 43 37 32 29 27 26 26 27 29 33 38 44 50 58 67 76 86 96 107 118 129 140 151 161 172 181 190 199 206 213 218 223 226 228 229 229 228 225 222 217 211 204 196 188 178 168 158 147 136 125 114 103 93 83 73 64 56 48 42 36 32 29 26 26 26 27 30 34 39 45 52 60 68 78 87 98 109 120 131 142 153 163 178 215 223 119 28 194 0
0 134 29 151 227 215 192 193 201 209 215 220 224 227 229 229 229 227 224 220 215 209 201 193 184 175 165 154 143 132 121 110 100 89 79 70 61 53 46 40 34 30 28 26 26 26 28 31 36 41 47 54 63 72 81 91 102 113 124 135 146 157 167 177 186 195 203 210 216 221 225 228 229 229 229 227 223 219 214 207 200 191 182 173 163 152 141 130 119 108 97 87 77 68 59 51 44 38 34 30 27 26 26 27 29 32 37 42 49 56 64 73 83 93 104 115 126 137 148 159 169 187 222 213 92 39 218 0
0 174 26 121 220 223 200 198 205 212 218 222 226 228 229 229 228 226 222 217 212 205 197 189 180 170 159 149 138 127 116 105 94 84 74 65 56 49 42 37 32 29 27 26 26 27 30 33 38 44 51 59 67 77 87 97 108 119 130 141 152 162 173 182 191 199 207 213 219 223 226 229 229 229 228 225 221 216 210 203 195 187 177 167 157 146 135 124 113 102 91 81 72 63 55 47 41 36 31 28 26 26 26 28 30 34 40 46 53 61 70 79 89 100 110 121 133 144 154 165 175 196 228 197 65 63 229 0
0 209 37 88 205 228 209 202 209 215 220 224 227 229 229 229 227 224 220 215 208 201 193 184 175 164 154 143 132 121 110 99 89 79 69 60 52 45 39 34 30 28 26 26 26 28 32 36 41 48 55 63 72 82 92 103 114 125 136 147 158 168 178 187 196 204 211 217 221 225 228 229 229 228 226 223 218 213 206 199 190 181 172 161 151 140 129 118 107 96 86 76 66 58 50 43 38 33 29 27 26 26 27 29 33 37 43 50 57 66 75 85 95 106 117 128 139 150 161 171 181 206 229 174 41 100 221 0
0 229 65 56 182 229 217 206 212 218 222 226 228 229 229 228 226 222 217 211 205 197 188 179 169 159 148 137 126 115 104 93 83 73 64 56 49 42 36 32 29 27 26 26 27 30 34 39 45 52 59 68 77 87 98 109 120 131 142 153 163 173 183 192 200 208 214 219 224 227 229 229 229 227 225 221 215 209 202 194 185 176 166 155 145 134 122 111 101 90 80 70 62 53 46 40 35 31 28 26 26 26 28 31 35 40 47 54 62 71 81 91 101 112 123 134 145 156 167 177 187 215 227 144 27 146 189 0
0 220 110 33 150 224 224 212 215 220 224 227 229 229 229 227 224 220 214 208 201 193 184 174 164 153 143 131 120 109 98 88 78 69 60 52 45 39 34 30 27 26 26 26 29 32 36 42 48 56 64 73 83 93 104 115 126 137 148 158 169 179 188 197 204 211 217 222 226 228 229 229 228 226 222 218 212 205 198 189 180 170 160 149 138 127 116 105 95 84 74 65 57 49 43 37 32 29 27 26 26 27 30 33 38 44 51 59 67 77 86 97 108 119 130 141 152 162 173 182 195 223 217 109 28 191 135 0
0 0 165 26 112 211 229 218 218 222 226 228 229 229 228 226 222 217 211 204 197 188 179 169 158 148 137 126 115 104 93 83 73 64 56 48 42 36 32 28 26 26 26 27 30 34 39 45 52 60 69 78 88 99 110 121 132 143 154 164 174 184 193 201 208 215 220 224 227 229 229 229 227 224 220 215 209 201 193 184 175 165 154 143 132 121 110 99 89 79 69 60 52 45 39 34 30 27 26 26 26 28 32 36 41 48 55 64 73 82 92 103 114 125 136 147 158 168 178 188 204 228 198 72 50 223 0 0
0 0 211 42 72 187 229 224 220 224 227 229 229 229 227 224 220 214 208 201 192 183 174 164 153 142 131 120 109 98 87 77 68 59 52 45 39 34 30 27 26 26 27 29 32 37 42 49 56 65 74 84 94 105 115 127 138 149 159 170 180 189 197 205 212 218 222 226 228 229 229 228 226 222 217 211 205 197 188 179 169 159 148 137 126 115 104 93 83 73 64 56 48 42 36 32 29 26 26 26 27 30 34 39 45 52 60 69 78 88 99 109 121 132 143 154 164 174 184 193 213 229 169 42 93 226 0 0
0 0 229 86 39 153 222 228 223 226 228 229 229 228 225 222 217 211 204 196 188 178 168 158 147 136 125 114 103 92 82 72 63 55 48 41 36 32 28 26 26 26 28 30 34 39 46 53 61 70 79 89 100 110 122 133 144 155 165 175 185 194 202 209 215 220 224 227 229 229 229 227 224 219 214 208 200 192 183 174 163 153 142 131 120 109 98 87 77 68 59 51 44 38 34 30 27 26 26 27 29 32 37 42 49 57 65 74 84 94 105 116 127 138 149 160 170 180 189 199 222 222 131 26 151 189 0 0
0 0 201 148 26 110 204 229 226 227 229 229 229 227 224 219 214 208 200 192 183 173 163 152 141 130 119 108 97 87 77 68 59 51 44 38 33 30 27 26 26 27 29 32 37 43 49 57 65 75 84 95 105 116 128 139 150 160 171 181 190 198 206 213 218 223 226 228 229 229 228 225 222 217 211 204 196 187 178 168 157 147 136 124 113 102 92 82 72 63 55 47 41 36 31 28 26 26 26 28 31 35 40 46 53 61 70 80 90 100 111 122 134 145 155 166 176 186 194 207 228 204 88 35 205 120 0 0
0 0 0 206 42 65 175 224 229 228 229 229 228 225 222 217 211 204 196 187 178 168 158 147 136 124 113 102 92 82 72 63 55 47 41 36 31 28 26 26 26 28 31 35 40 46 53 61 70 80 90 101 111 123 134 145 156 166 176 186 195 203 210 216 221 225 228 229 229 229 227 223 219 213 207 199 191 182 172 162 151 140 129 118 107 96 86 76 67 58 50 44 38 33 29 27 26 26 27 29 33 38 43 50 58 66 76 86 96 107 118 129 140 151 162 172 182 191 199 216 229 173 48 76 229 0 0 0
0 0 0 229 93 33 133 210 229 229 229 229 227 224 219 214 207 200 192 183 173 163 152 141 130 119 108 97 86 76 67 58 51 44 38 33 29 27 26 26 27 29 33 37 43 50 58 66 75 85 96 106 118 129 140 151 162 172 182 191 199 207 213 219 223 226 229 229 229 228 225 221 216 210 203 195 186 177 167 156 145 134 123 112 101 90 80 71 62 54 46 40 35 31 28 26 26 26 28 31 35 41 47 55 63 72 81 92 102 113 124 136 147 157 168 178 187 196 205 224 220 131 26 140 203 0 0 0
0 0 0 192 165 28 85 183 224 229 229 228 225 221 216 210 204 196 187 177 167 157 146 135 124 113 102 91 81 71 62 54 47 40 35 31 28 26 26 26 28 31 35 40 47 54 62 71 81 91 102 113 124 135 146 157 167 177 187 195 203 210 216 221 225 228 229 229 228 226 223 218 213 206 198 190 181 171 161 150 139 128 117 106 95 84 75 65 57 49 43 37 32 29 27 26 26 27 30 34 38 44 51 59 68 77 87 98 109 120 131 142 153 164 174 184 193 201 213 229 198 82 37 204 127 0 0 0
0 0 0 0 221 64 43 142 209 227 229 227 223 219 213 207 199 191 182 172 162 151 140 129 118 107 96 86 76 66 58 50 43 38 33 29 27 26 26 27 29 33 38 44 51 58 67 76 86 97 108 119 130 141 152 163 173 183 192 200 207 214 219 224 227 229 229 229 227 224 220 215 209 202 194 185 175 165 155 144 133 121 110 99 89 79 69 60 52 45 39 34 30 27 26 26 26 29 32 36 42 48 56 64 73 83 93 104 115 126 138 149 159 170 180 189 197 205 221 226 160 40 86 229 0 0 0 0
0 0 0 0 219 134 26 93 182 219 227 225 221 216 210 203 195 186 177 167 156 145 134 123 112 101 90 80 71 62 54 46 40 35 31 28 26 26 26 28 31 36 41 47 55 63 72 82 92 103 114 125 136 147 158 168 178 188 196 204 211 217 222 225 228 229 229 228 226 222 218 212 205 197 189 180 170 159 148 137 126 115 104 93 83 73 64 56 48 42 36 32 28 26 26 26 27 30 34 39 45 53 61 69 79 89 100 111 122 133 144 155 166 176 185 194 202 212 228 210 109 26 161 187 0 0 0 0
0 0 0 0 145 207 52 46 140 202 222 223 219 213 207 199 191 181 172 161 151 140 128 117 106 95 85 75 66 57 50 43 37 32 29 27 26 26 27 30 33 38 44 51 59 68 77 87 98 109 120 131 142 153 164 174 184 193 201 208 215 220 224 227 229 229 229 227 224 220 215 208 201 193 184 174 164 153 142 131 120 109 98 87 77 68 59 51 44 38 33 30 27 26 26 27 29 32 37 43 50 57 66 75 85 95 106 117 128 140 151 161 172 181 191 199 207 220 228 177 57 56 221 95 0 0 0 0
0 0 0 0 0 227 122 26 89 172 211 220 216 210 203 195 186 176 166 156 145 134 122 111 100 90 80 70 61 53 46 40 34 30 28 26 26 26 28 32 36 41 48 55 64 73 83 93 104 115 126 137 148 159 169 179 189 197 205 212 218 222 226 228 229 229 228 225 222 217 211 204 196 188 178 168 158 147 136 125 113 102 92 81 72 63 54 47 41 35 31 28 26 26 26 28 31 35 40 47 54 62 71 81 91 102 113 124 135 146 157 168 178 187 196 204 212 227 216 126 27 129 216 0 0 0 0 0
0 0 0 0 0 161 201 51 43 128 190 212 213 206 199 190 181 171 161 150 139 128 116 105 95 84 74 65 57 49 42 37 32 29 27 26 26 27 30 34 39 45 52 60 69 78 88 99 110 121 132 143 154 165 175 185 194 202 209 215 220 224 227 229 229 229 227 224 219 214 207 200 191 182 173 162 151 140 129 118 107 96 86 76 66 58 50 43 37 33 29 27 26 26 27 29 33 38 44 51 59 67 77 87 97 108 119 131 142 153 163 174 183 192 201 208 220 229 184 68 43 207 132 0 0 0 0 0
0 0 0 0 0 0 227 126 26 76 155 197 208 202 194 185 176 166 155 144 133 122 110 100 89 79 69 60 52 45 39 34 30 27 26 26 26 29 32 36 42 49 56 65 74 84 94 105 116 127 138 149 160 171 181 190 198 206 213 218 223 226 228 229 229 228 225 221 216 210 203 195 186 177 167 156 145 134 123 112 101 90 80 70 61 53 46 40 35 31 28 26 26 26 28 32 36 41 48 55 64 73 83 93 104 115 126 137 148 159 170 180 189 197 205 213 228 217 132 29 112 225 0 0 0 0 0 0
0 0 0 0 0 0 158 208 62 34 107 170 197 198 190 180 170 160 149 138 127 116 105 94 83 74 64 56 48 42 36 32 28 26 26 26 27 30 34 39 46 53 61 70 79 89 100 111 122 133 145 156 166 176 186 195 203 210 216 221 225 228 229 229 229 226 223 218 213 206 199 190 181 171 161 150 139 128 116 105 94 84 74 65 56 49 42 37 32 29 26 26 26 27 30 34 39 45 52 60 69 79 89 99 110 121 133 144 155 165 176 185 194 202 209 221 229 183 70 39 199 149 0 0 0 0 0 0
0 0 0 0 0 0 0 223 146 31 56 129 176 191 185 175 165 154 143 132 121 110 99 88 78 68 60 52 45 39 34 30 27 26 26 27 29 32 37 43 49 57 66 75 85 95 106 117 129 140 151 162 172 182 191 199 207 213 219 223 227 229 229 229 227 225 221 215 209 202 194 185 175 165 154 143 132 121 110 99 88 78 69 60 52 45 39 34 30 27 26 26 27 29 32 37 43 49 57 65 75 85 95 106 117 128 139 150 161 172 181 191 199 207 215 228 214 127 28 111 227 0 0 0 0 0 0 0
0 0 0 0 0 0 0 135 221 86 26 78 142 175 180 170 159 148 137 126 115 104 93 82 73 64 55 48 41 36 31 28 26 26 26 28 31 35 40 46 54 62 71 80 91 101 112 124 135 146 157 167 178 187 196 204 211 217 222 225 228 229 229 228 226 222 218 212 205 197 189 179 169 159 148 137 126 115 103 93 82 73 63 55 48 41 36 31 28 26 26 26 28 31 35 40 46 54 62 71 81 91 102 113 124 135 146 157 168 178 187 196 204 211 223 227 175 63 44 203 146 0 0 0 0 0 0 0
0 0 0 0 0 0 0 0 206 179 48 35 96 148 169 164 153 142 131 120 109 98 87 77 68 59 51 44 38 33 30 27 26 26 27 29 33 38 43 50 58 67 76 86 97 108 119 130 141 152 163 173 183 192 200 208 214 220 224 227 229 229 229 227 224 220 214 208 201 192 183 174 163 153 142 130 119 108 97 87 77 67 58 51 44 38 33 29 27 26 26 27 29 33 38 44 51 59 67 77 87 97 108 119 131 142 153 163 174 183 193 201 208 218 229 206 112 26 126 222 0 0 0 0 0 0 0 0
0 0 0 0 0 0 0 0 93 229 129 30 48 106 146 157 147 136 125 114 103 92 82 72 63 54 47 41 35 31 28 26 26 26 28 31 35 41 47 55 63 72 82 92 103 114 125 136 147 158 169 179 188 197 205 212 217 222 226 228 229 229 228 225 222 217 211 204 196 187 178 168 157 146 135 124 113 102 91 81 71 62 54 46 40 35 31 28 26 26 26 28 31 36 41 48 55 64 73 83 93 104 115 126 137 148 159 170 180 189 198 205 213 226 223 158 48 59 217 124 0 0 0 0 0 0 0 0
0 0 0 0 0 0 0 0 0 163 216 88 26 59 111 140 141 130 119 108 97 86 76 67 58 50 43 37 33 29 27 26 26 27 30 33 38 44 51 59 68 77 87 98 109 120 131 143 154 164 175 184 193 202 209 215 220 224 227 229 229 229 227 223 219 214 207 199 191 182 172 162 151 140 128 117 106 95 85 75 65 57 49 43 37 32 29 27 26 26 27 30 34 39 45 52 60 69 79 89 99 110 122 133 144 155 166 176 186 194 203 210 221 229 191 87 28 157 206 0 0 0 0 0 0 0 0 0
0 0 0 0 0 0 0 0 0 43 210 185 60 27 66 110 129 124 113 101 91 80 71 62 54 46 40 35 31 28 26 26 26 28 32 36 41 48 56 64 73 83 93 104 115 127 138 149 160 170 180 190 198 206 213 218 223 226 228 229 229 228 225 221 216 210 203 195 186 176 166 155 144 133 122 111 100 89 79 69 60 52 45 39 34 30 27 26 26 27 29 32 37 42 49 57 65 75 85 95 106 117 129 140 151 162 172 182 191 200 207 216 229 212 128 31 91 229 83 0 0 0 0 0 0 0 0 0
0 0 0 0 0 0 0 0 0 0 91 228 152 44 30 69 104 116 106 95 85 75 66 57 49 43 37 32 29 27 26 26 27 30 34 39 45 52 60 69 79 89 100 111 122 133 144 155 166 176 186 195 203 210 216 221 225 228 229 229 228 226 223 218 213 206 198 189 180 170 160 149 138 126 115 104 93 83 73 64 55 48 41 36 31 28 26 26 26 28 31 35 40 46 54 62 71 81 91 102 113 124 135 147 158 168 178 188 196 204 212 226 223 163 55 46 199 164 0 0 0 0 0 0 0 0 0 0
0 0 0 0 0 0 0 0 0 0 0 141 227 125 36 33 68 95 100 90 79 70 61 53 45 39 34 30 27 26 26 26 29 32 37 42 49 57 65 75 84 95 106 117 128 140 151 161 172 182 191 199 207 214 219 223 227 229 229 229 227 224 220 215 209 201 193 184 174 164 153 142 131 120 109 98 87 77 67 59 51 44 38 33 29 27 26 26 27 29 33 38 44 51 59 67 77 87 98 109 120 131 142 153 164 174 184 193 201 209 222 228 188 87 27 147 217 0 0 0 0 0 0 0 0 0 0 0
0 0 0 0 0 0 0 0 0 0 0 29 179 216 106 32 34 63 84 84 74 65 56 48 42 36 32 28 26 26 26 28 30 35 40 46 53 61 70 80 90 101 112 123 135 146 157 168 178 187 196 204 211 217 222 226 228 229 229 228 226 222 217 211 204 197 188 178 168 158 147 136 124 113 102 91 81 71 62 54 46 40 35 31 28 26 26 26 28 31 36 41 48 56 64 73 83 93 104 115 127 138 149 160 171 180 190 198 206 218 229 206 118 29 96 229 92 0 0 0 0 0 0 0 0 0 0 0
0 0 0 0 0 0 0 0 0 0 0 0 49 203 204 93 30 33 57 72 69 60 52 45 39 34 30 27 26 26 27 29 33 37 43 50 58 67 76 86 97 108 119 130 141 152 163 174 183 192 201 208 215 220 224 227 229 229 229 227 224 219 214 207 200 191 182 172 162 151 140 129 117 106 95 85 75 66 57 49 42 37 32 29 27 26 26 27 30 34 39 45 53 61 70 79 89 100 111 122 134 145 156 167 177 186 195 203 214 228 217 144 42 59 209 154 0 0 0 0 0 0 0 0 0 0 0 0
0 0 0 0 0 0 0 0 0 0 0 0 0 73 217 194 88 30 30 49 60 55 48 41 36 31 28 26 26 26 28 31 35 41 47 54 63 72 82 92 103 114 125 137 148 159 169 179 189 197 205 212 218 223 226 228 229 229 228 225 221 216 210 203 195 186 176 166 156 145 133 122 111 100 89 79 69 60 52 45 39 34 30 27 26 26 27 29 32 37 43 50 57 66 75 85 96 107 118 129 141 152 163 173 183 192 200 211 226 223 165 61 37 176 200 0 0 0 0 0 0 0 0 0 0 0 0 0
0 0 0 0 0 0 0 0 0 0 0 0 0 0 94 223 188 87 32 28 41 48 44 38 33 29 27 26 26 27 30 33 38 44 51 59 68 78 88 98 109 121 132 143 154 165 175 185 194 202 209 216 221 225 228 229 229 229 226 223 218 213 206 198 190 180 170 160 149 138 126 115 104 93 83 73 64 55 48 41 36 31 28 26 26 26 28 31 35 40 47 54 63 72 82 92 103 114 125 136 148 159 169 179 189 197 207 224 227 180 80 27 141 224 0 0 0 0 0 0 0 0 0 0 0 0 0 0
0 0 0 0 0 0 0 0 0 0 0 0 0 0 31 108 225 187 91 35 26 34 39 35 31 28 26 26 26 28 32 36 42 48 56 64 73 83 94 105 116 127 139 150 161 171 181 190 199 207 213 219 223 227 229 229 229 227 224 220 215 209 201 193 184 174 164 153 142 131 120 108 97 87 77 67 58 51 44 38 33 29 27 26 26 27 30 33 38 44 51 59 68 78 88 99 110 121 132 144 155 165 176 185 194 204 222 228 191 96 26 112 229 93 0 0 0 0 0 0 0 0 0 0 0 0 0 0
0 0 0 0 0 0 0 0 0 0 0 0 0 0 0 28 115 226 191 99 41 26 28 31 29 27 26 26 27 30 34 39 45 52 61 70 79 90 100 111 123 134 145 156 167 177 187 196 204 211 217 222 225 228 229 229 228 226 222 217 211 204 197 188 178 168 158 147 135 124 113 102 91 80 71 62 53 46 40 35 30 28 26 26 26 28 32 36 42 49 56 65 74 84 95 106 117 128 139 151 161 172 182 191 202 220 229 198 108 28 90 225 128 0 0 0 0 0 0 0 0 0 0 0 0 0 0 0
0 0 0 0 0 0 0 0 0 0 0 0 0 0 0 0 27 115 224 198 113 51 28 26 27 26 26 27 29 32 37 43 49 57 66 75 85 96 107 118 129 141 152 163 173 183 192 200 208 214 220 224 227 229 229 229 227 224 219 214 207 200 191 182 172 162 151 140 128 117 106 95 84 74 65 56 49 42 36 32 29 26 26 26 28 30 34 40 46 53 62 71 80 91 101 113 124 135 146 157 168 178 188 199 218 229 202 116 31 75 216 156 0 0 0 0 0 0 0 0 0 0 0 0 0 0 0 0
0 0 0 0 0 0 0 0 0 0 0 0 0 0 0 0 0 27 107 219 209 131 66 35 27 26 26 28 31 35 40 46 54 62 71 81 91 102 113 125 136 147 158 169 179 188 197 205 212 218 222 226 228 229 229 228 225 221 216 210 203 195 186 176 166 155 144 133 121 110 99 88 78 69 60 52 45 38 33 30 27 26 26 27 29 33 38 44 51 58 67 77 87 98 109 120 131 142 154 164 175 184 197 218 229 203 120 33 67 208 174 0 0 0 0 0 0 0 0 0 0 0 0 0 0 0 0 0
0 0 0 0 0 0 0 0 0 0 0 0 0 0 0 0 0 0 29 93 210 219 153 85 47 32 28 29 33 38 44 51 59 68 77 87 98 109 120 132 143 154 165 175 185 194 202 209 216 221 225 228 229 229 229 226 223 218 213 206 198 189 180 170 159 148 137 126 114 103 92 82 72 63 55 47 41 35 31 28 26 26 26 28 31 36 41 48 55 64 73 83 94 104 116 127 138 150 160 171 181 196 218 229 202 120 34 64 203 184 0 0 0 0 0 0 0 0 0 0 0 0 0 0 0 0 0 0
0 0 0 0 0 0 0 0 0 0 0 0 0 0 0 0 0 0 0 36 74 194 228 178 111 65 43 35 36 41 48 55 64 73 83 94 104 116 127 138 150 161 171 181 190 199 207 213 219 223 227 229 229 229 227 224 220 215 208 201 193 184 174 163 153 141 130 119 107 96 86 76 66 58 50 43 37 32 29 27 26 26 27 30 34 39 45 53 61 70 79 90 101 112 123 134 146 157 167 178 196 219 229 199 115 32 65 202 187 0 0 0 0 0 0 0 0 0 0 0 0 0 0 0 0 0 0 0
0 0 0 0 0 0 0 0 0 0 0 0 0 0 0 0 0 0 0 0 50 52 168 229 202 142 91 61 48 46 52 60 69 79 89 100 111 123 134 145 156 167 177 187 196 204 211 217 222 226 228 229 229 228 226 222 217 211 204 196 187 178 167 157 146 134 123 112 100 90 79 70 61 53 45 39 34 30 27 26 26 27 29 32 37 43 50 58 66 76 86 97 108 119 130 142 153 164 176 197 221 228 193 106 29 72 207 184 0 0 0 0 0 0 0 0 0 0 0 0 0 0 0 0 0 0 0 0
0 0 0 0 0 0 0 0 0 0 0 0 0 0 0 0 0 0 0 0 0 75 33 132 218 222 176 124 87 67 61 66 75 85 96 107 118 129 141 152 163 173 183 192 201 208 215 220 224 227 229 229 229 227 223 219 213 207 199 191 181 171 161 150 138 127 116 105 94 83 73 64 55 48 41 36 31 28 26 26 26 28 31 35 41 47 55 63 72 82 93 104 115 126 138 149 160 175 200 224 226 182 92 26 85 215 174 0 0 0 0 0 0 0 0 0 0 0 0 0 0 0 0 0 0 0 0 0
0 0 0 0 0 0 0 0 0 0 0 0 0 0 0 0 0 0 0 0 0 0 115 26 90 191 229 207 161 120 94 82 82 92 103 114 125 136 148 159 169 179 189 198 205 212 218 223 226 228 229 229 228 225 221 216 209 202 194 185 175 165 154 143 131 120 109 98 87 77 67 58 50 43 38 33 29 27 26 26 27 30 34 39 45 52 60 69 79 89 100 111 122 134 145 157 178 205 227 221 166 74 26 105 224 156 0 0 0 0 0 0 0 0 0 0 0 0 0 0 0 0 0 0 0 0 0 0
0 0 0 0 0 0 0 0 0 0 0 0 0 0 0 0 0 0 0 0 0 0 0 164 40 49 145 217 227 197 159 128 110 104 109 121 132 143 155 165 176 185 194 203 210 216 221 225 228 229 229 228 226 222 218 212 205 197 188 179 168 158 147 135 124 113 102 91 80 71 61 53 46 40 34 30 27 26 26 26 29 32 37 43 49 57 66 75 85 96 107 118 130 141 158 184 213 229 211 142 54 32 134 229 128 0 0 0 0 0 0 0 0 0 0 0 0 0 0 0 0 0 0 0 0 0 0 0
0 0 0 0 0 0 0 0 0 0 0 0 0 0 0 0 0 0 0 0 0 0 0 0 0 83 26 89 178 225 224 197 167 144 132 131 139 150 161 172 182 191 200 207 214 219 224 227 229 229 229 227 224 220 214 208 200 191 182 172 162 151 140 128 117 106 95 84 74 65 56 48 42 36 32 28 26 26 26 28 31 35 40 47 54 63 72 82 92 103 114 126 140 164 194 221 228 192 112 35 50 169 225 0 0 0 0 0 0 0 0 0 0 0 0 0 0 0 0 0 0 0 0 0 0 0 0 0
0 0 0 0 0 0 0 0 0 0 0 0 0 0 0 0 0 0 0 0 0 0 0 0 0 0 150 40 40 117 193 227 225 205 183 166 158 159 168 178 188 197 205 212 217 222 226 228 229 229 228 225 221 216 210 203 195 186 176 166 155 144 132 121 110 98 88 77 68 59 51 44 38 33 29 27 26 26 27 30 33 38 45 52 60 69 78 89 100 111 124 146 175 207 228 219 163 76 26 84 205 201 0 0 0 0 0 0 0 0 0 0 0 0 0 0 0 0 0 0 0 0 0 0 0 0 0 0
0 0 0 0 0 0 0 0 0 0 0 0 0 0 0 0 0 0 0 0 0 0 0 0 0 0 0 212 100 27 54 130 194 225 228 216 201 190 185 186 193 202 209 215 221 225 228 229 229 228 226 223 218 212 205 198 189 179 169 159 148 136 125 114 102 91 81 71 62 54 46 40 35 30 28 26 26 26 29 32 37 42 49 57 66 75 85 96 109 130 159 192 221 228 196 121 43 36 135 228 154 0 0 0 0 0 0 0 0 0 0 0 0 0 0 0 0 0 0 0 0 0 0 0 0 0 0 0
0 0 0 0 0 0 0 0 0 0 0 0 0 0 0 0 0 0 0 0 0 0 0 0 0 0 0 0 0 183 74 26 58 126 186 219 229 226 219 212 208 209 213 219 223 227 229 229 229 227 224 220 215 208 201 192 183 173 162 152 140 129 117 106 95 85 74 65 56 49 42 36 32 28 26 26 26 28 31 35 40 47 54 63 72 82 96 117 146 180 212 229 214 155 73 26 76 192 219 0 0 0 0 0 0 0 0 0 0 0 0 0 0 0 0 0 0 0 0 0 0 0 0 0 0 0 0 0
0 0 0 0 0 0 0 0 0 0 0 0 0 0 0 0 0 0 0 0 0 0 0 0 0 0 0 0 0 0 229 166 67 26 51 109 165 203 223 229 229 227 225 225 226 228 229 229 228 225 222 217 210 203 195 186 176 166 155 144 133 121 110 99 88 78 68 59 51 44 38 33 29 27 26 26 27 30 33 38 45 52 60 70 86 108 137 171 206 228 222 176 98 33 44 143 228 164 0 0 0 0 0 0 0 0 0 0 0 0 0 0 0 0 0 0 0 0 0 0 0 0 0 0 0 0 0 0
0 0 0 0 0 0 0 0 0 0 0 0 0 0 0 0 0 0 0 0 0 0 0 0 0 0 0 0 0 0 0 0 229 167 75 28 37 81 131 173 201 217 225 228 229 229 229 228 226 223 218 213 206 198 189 180 170 159 148 137 125 114 103 92 81 71 62 54 46 40 35 31 28 26 26 26 29 32 37 42 50 62 80 103 134 169 204 227 224 185 113 43 31 108 211 208 0 0 0 0 0 0 0 0 0 0 0 0 0 0 0 0 0 0 0 0 0 0 0 0 0 0 0 0 0 0 0 0
0 0 0 0 0 0 0 0 0 0 0 0 0 0 0 0 0 0 0 0 0 0 0 0 0 0 0 0 0 0 0 0 0 0 229 184 100 40 26 48 86 125 158 182 198 208 213 216 216 215 212 207 201 192 183 173 163 152 141 129 118 106 95 85 75 65 56 49 42 36 32 28 26 26 26 28 31 37 47 60 80 106 139 174 207 228 223 183 115 47 28 90 193 224 0 0 0 0 0 0 0 0 0 0 0 0 0 0 0 0 0 0 0 0 0 0 0 0 0 0 0 0 0 0 0 0 0 0
0 0 0 0 0 0 0 0 0 0 0 0 0 0 0 0 0 0 0 0 0 0 0 0 0 0 0 0 0 0 0 0 0 0 0 0 226 211 144 75 34 26 41 68 96 122 143 158 169 175 179 179 178 174 168 161 153 143 132 121 110 99 88 78 68 59 51 44 38 33 29 26 26 27 31 38 50 67 91 120 154 188 217 229 216 171 104 42 29 89 187 228 0 0 0 0 0 0 0 0 0 0 0 0 0 0 0 0 0 0 0 0 0 0 0 0 0 0 0 0 0 0 0 0 0 0 0 0
0 0 0 0 0 0 0 0 0 0 0 0 0 0 0 0 0 0 0 0 0 0 0 0 0 0 0 0 0 0 0 0 0 0 0 0 0 0 201 229 198 139 82 43 27 28 38 54 70 85 97 105 111 114 115 113 110 105 98 91 83 75 67 58 50 43 36 31 27 26 26 30 37 49 66 88 116 148 181 210 228 225 197 143 78 31 36 104 196 227 0 0 0 0 0 0 0 0 0 0 0 0 0 0 0 0 0 0 0 0 0 0 0 0 0 0 0 0 0 0 0 0 0 0 0 0 0 0
0 0 0 0 0 0 0 0 0 0 0 0 0 0 0 0 0 0 0 0 0 0 0 0 0 0 0 0 0 0 0 0 0 0 0 0 0 0 0 0 139 207 229 210 167 119 79 51 34 27 26 28 32 36 39 41 42 42 40 38 36 33 30 27 26 26 27 31 38 49 63 82 105 132 162 190 215 228 226 201 156 97 45 26 59 139 215 219 0 0 0 0 0 0 0 0 0 0 0 0 0 0 0 0 0 0 0 0 0 0 0 0 0 0 0 0 0 0 0 0 0 0 0 0 0 0 0 0
0 0 0 0 0 0 0 0 0 0 0 0 0 0 0 0 0 0 0 0 0 0 0 0 0 0 0 0 0 0 0 0 0 0 0 0 0 0 0 0 0 0 0 121 184 222 229 213 185 154 125 100 80 66 56 50 45 43 42 43 45 48 53 60 69 80 95 111 131 153 175 197 216 227 228 215 185 141 89 44 26 48 113 190 229 0 0 0 0 0 0 0 0 0 0 0 0 0 0 0 0 0 0 0 0 0 0 0 0 0 0 0 0 0 0 0 0 0 0 0 0 0 0 0 0 0 0 0
0 0 0 0 0 0 0 0 0 0 0 0 0 0 0 0 0 0 0 0 0 0 0 0 0 0 0 0 0 0 0 0 0 0 0 0 0 0 0 0 0 0 0 0 0 0 67 119 167 202 222 229 227 219 209 199 191 184 180 178 179 182 187 194 202 211 219 226 229 227 218 199 171 134 93 54 29 29 62 123 191 229 0 0 0 0 0 0 0 0 0 0 0 0 0 0 0 0 0 0 0 0 0 0 0 0 0 0 0 0 0 0 0 0 0 0 0 0 0 0 0 0 0 0 0 0 0 0
0 0 0 0 0 0 0 0 0 0 0 0 0 0 0 0 0 0 0 0 0 0 0 0 0 0 0 0 0 0 0 0 0 0 0 0 0 0 0 0 0 0 0 0 0 0 0 0 0 0 34 57 85 114 139 159 174 185 192 196 197 195 192 185 175 162 144 123 99 73 50 32 26 36 67 115 172 217 0 0 0 0 0 0 0 0 0 0 0 0 0 0 0 0 0 0 0 0 0 0 0 0 0 0 0 0 0 0 0 0 0 0 0 0 0 0 0 0 0 0 0 0 0 0 0 0 0 0
0 0 0 0 0 0 0 0 0 0 0 0 0 0 0 0 0 0 0 0 0 0 0 0 0 0 0 0 0 0 0 0 0 0 0 0 0 0 0 0 0 0 0 0 0 0 0 0 0 0 0 0 0 0 0 0 32 27 26 26 26 26 26 26 27 31 39 52 73 101 136 174 0 0 0 0 0 0 0 0 0 0 0 0 0 0 0 0 0 0 0 0 0 0 0 0 0 0 0 0 0 0 0 0 0 0 0 0 0 0 0 0 0 0 0 0 0 0 0 0 0 0 0 0 0 0 0 0
